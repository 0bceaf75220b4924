{"flights":[{"id":"ZQ512-0102","number":"ZQ 512","origin":"SEA","destination":"HNL","airborne":{"from":29981830,"to":29982185},"service":{"outages":[],"gaps":[{"span":{"from":29981970,"to":29982060},"area":"Eastern Pacific"}]},"cases":[{"purchase":{"receipt":"R-5101","passenger":"Walter Brandt","seat":"19C","plan":"hour","price":8.00,"session":{"from":29981960,"to":29982020}},"history":[{"wrote":{"id":"C-208","received":29986022,"message":"It cut out over the ocean ten minutes after I paid.","reported":{"from":29981970,"to":29982020}}}]},{"purchase":{"receipt":"R-5102","passenger":"Leilani Kealoha","seat":"7A","plan":"flight","price":19.00,"session":{"from":29981845,"to":29982185}},"history":[{"wrote":{"id":"C-201","received":29982732,"message":"Pages loaded, but so slowly that I gave up on watching anything."}},{"decided":{"at":29984225,"outcome":{"decline":"slow"},"note":"","lost":0}}]},{"purchase":{"receipt":"R-5103","passenger":"Owen Pritchard","seat":"24F","plan":"three_hours","price":15.00,"session":{"from":29981885,"to":29982065}},"history":[]},{"purchase":{"receipt":"R-5104","passenger":"Hana Novak","seat":"11D","plan":"messaging","price":4.00,"session":{"from":29981830,"to":29982185}},"history":[]}]},{"id":"ZQ881-0103","number":"ZQ 881","origin":"SFO","destination":"NRT","airborne":{"from":29983400,"to":29984050},"service":{"outages":[{"span":{"from":29983500,"to":29983630},"source":"logged","cause":"Antenna fault"},{"span":{"from":29983580,"to":29983610},"source":"logged","cause":"Modem reset"},{"span":{"from":29983740,"to":29983890},"source":"logged","cause":"Satellite link lost"}],"gaps":[{"span":{"from":29983690,"to":29983765},"area":"Aleutian Islands"}]},"cases":[{"purchase":{"receipt":"R-8801","passenger":"Kenji Morimoto","seat":"12A","plan":"flight","price":29.00,"session":{"from":29983415,"to":29984050}},"history":[{"wrote":{"id":"C-207","received":29985920,"message":"Eleven hours, and I could hardly get online for any of it. I would like my money back."}}]},{"purchase":{"receipt":"R-8802","passenger":"Claire Dubois","seat":"33G","plan":"three_hours","price":15.00,"session":{"from":29983560,"to":29983740}},"history":[{"wrote":{"id":"C-202","received":29984250,"message":"It took my money and then showed a spinner for more than an hour.","reported":{"from":29983560,"to":29983630}}},{"decided":{"at":29984540,"outcome":{"credit":3.00},"note":"","lost":70}},{"wrote":{"id":"C-211","received":29987165,"message":"Thank you for the credit, but I lost far more than three dollars' worth. Please look again."}}]},{"purchase":{"receipt":"R-8803","passenger":"Marcus Bell","seat":"41C","plan":"flight","price":29.00,"session":{"from":29983400,"to":29984050}},"history":[]},{"purchase":{"receipt":"R-8804","passenger":"Yuna Park","seat":"28K","plan":"hour","price":8.00,"session":{"from":29983860,"to":29983920}},"history":[]},{"purchase":{"receipt":"R-8805","passenger":"Ravi Menon","seat":"15D","plan":"messaging","price":4.00,"session":{"from":29983450,"to":29984050}},"history":[]},{"purchase":{"receipt":"R-8806","passenger":"Ingrid Solheim","seat":"9F","plan":"hour","price":8.00,"session":{"from":29983935,"to":29983995}},"history":[]},{"purchase":{"receipt":"R-8807","passenger":"Felix Adeyemi","seat":"36B","plan":"three_hours","price":15.00,"session":{"from":29983420,"to":29983600}},"history":[]}]},{"id":"ZQ104-0104","number":"ZQ 104","origin":"JFK","destination":"LHR","airborne":{"from":29985030,"to":29985440},"service":{"outages":[{"span":{"from":29985100,"to":29985145},"source":"logged","cause":"Modem reset"},{"span":{"from":29985125,"to":29985170},"source":"logged","cause":"Link lost"},{"span":{"from":29985210,"to":29985235},"source":"logged","cause":"Handover"},{"span":{"from":29985285,"to":29985340},"source":"confirmed","cause":"Passenger reports"}],"gaps":[{"span":{"from":29985190,"to":29985220},"area":"Mid-Atlantic"}]},"cases":[{"purchase":{"receipt":"R-1001","passenger":"Amara Okafor","seat":"14C","plan":"flight","price":24.00,"session":{"from":29985045,"to":29985440}},"history":[{"wrote":{"id":"C-205","received":29985795,"message":"The wifi died after dinner, came back, and then died again for nearly an hour before breakfast. The crew said they could see nothing wrong. I had a deadline and I missed it.","reported":{"from":29985285,"to":29985340}}},{"outage_found":[30064860,{"span":{"from":29985285,"to":29985340},"source":"confirmed","cause":"Passenger reports"}]}]},{"purchase":{"receipt":"R-1002","passenger":"Tomas Lindqvist","seat":"31A","plan":"flight","price":24.00,"session":{"from":29985030,"to":29985440}},"history":[{"wrote":{"id":"C-203","received":29985485,"message":"No connection for over an hour after dinner, so I went to sleep.","reported":{"from":29985100,"to":29985170}}},{"decided":{"at":29985670,"outcome":{"refund":8.50},"note":"","lost":85}},{"outage_found":[30064860,{"span":{"from":29985285,"to":29985340},"source":"confirmed","cause":"Passenger reports"}]},{"decided":{"at":30064860,"outcome":"unchanged","note":"","lost":140}}]},{"purchase":{"receipt":"R-1003","passenger":"Priya Raman","seat":"22F","plan":"hour","price":8.00,"session":{"from":29985275,"to":29985335}},"history":[{"wrote":{"id":"C-204","received":29985520,"message":"I bought an hour to send one contract. It worked for ten minutes and never came back.","reported":{"from":29985285,"to":29985335}}},{"decided":{"at":29985685,"outcome":{"decline":"no_outage"},"note":"","lost":0}},{"outage_found":[30064860,{"span":{"from":29985285,"to":29985340},"source":"confirmed","cause":"Passenger reports"}]}]},{"purchase":{"receipt":"R-1004","passenger":"Daniel Whitfield","seat":"8D","plan":"three_hours","price":15.00,"session":{"from":29985185,"to":29985365}},"history":[{"wrote":{"id":"C-209","received":29986166,"message":"Connected to the plane's network but nothing would load. My neighbor had the same trouble.","reported":{"from":29985290,"to":29985345}}},{"outage_found":[30064860,{"span":{"from":29985285,"to":29985340},"source":"confirmed","cause":"Passenger reports"}]}]},{"purchase":{"receipt":"R-1005","passenger":"Mei Tanaka","seat":"27B","plan":"hour","price":8.00,"session":{"from":29985115,"to":29985175}},"history":[{"wrote":{"id":"C-206","received":29985888,"message":"Paid for an hour and got about five minutes, right at the end.","reported":{"from":29985115,"to":29985170}}},{"outage_found":[30064860,{"span":{"from":29985285,"to":29985340},"source":"confirmed","cause":"Passenger reports"}]}]},{"purchase":{"receipt":"R-1006","passenger":"Gabriel Costa","seat":"18A","plan":"flight","price":24.00,"session":{"from":29985062,"to":29985440}},"history":[{"outage_found":[30064860,{"span":{"from":29985285,"to":29985340},"source":"confirmed","cause":"Passenger reports"}]}]},{"purchase":{"receipt":"R-1007","passenger":"Noor Haddad","seat":"35E","plan":"messaging","price":4.00,"session":{"from":29985050,"to":29985440}},"history":[{"outage_found":[30064860,{"span":{"from":29985285,"to":29985340},"source":"confirmed","cause":"Passenger reports"}]}]},{"purchase":{"receipt":"R-1008","passenger":"Eleanor Finch","seat":"3A","plan":"hour","price":8.00,"session":{"from":29985035,"to":29985095}},"history":[]},{"purchase":{"receipt":"R-1009","passenger":"Jonas Weber","seat":"40C","plan":"three_hours","price":15.00,"session":{"from":29985250,"to":29985430}},"history":[{"outage_found":[30064860,{"span":{"from":29985285,"to":29985340},"source":"confirmed","cause":"Passenger reports"}]}]},{"purchase":{"receipt":"R-1010","passenger":"Sofia Marchetti","seat":"16F","plan":"hour","price":8.00,"session":{"from":29985320,"to":29985380}},"history":[{"outage_found":[30064860,{"span":{"from":29985285,"to":29985340},"source":"confirmed","cause":"Passenger reports"}]}]},{"purchase":{"receipt":"R-1011","passenger":"Callum Reid","seat":"29D","plan":"hour","price":8.00,"session":{"from":29985390,"to":29985440}},"history":[]},{"purchase":{"receipt":"R-1101","passenger":"Ada Boyle","seat":"20C","plan":"hour","price":8.00,"session":{"from":29985030,"to":29985090}},"history":[]}]},{"id":"ZQ37-0105","number":"ZQ 37","origin":"ORD","destination":"DEN","airborne":{"from":29985975,"to":29986110},"service":{"outages":[{"span":{"from":29985960,"to":29986115},"source":"logged","cause":"Cabin router never started"}],"gaps":[]},"cases":[{"purchase":{"receipt":"R-3701","passenger":"Rosa Delgado","seat":"6C","plan":"flight","price":12.00,"session":{"from":29985980,"to":29986110}},"history":[{"wrote":{"id":"C-210","received":29986304,"message":"It never worked at all. Not for one minute, from takeoff to landing.","reported":{"from":29985980,"to":29986110}}}]},{"purchase":{"receipt":"R-3702","passenger":"Henry Abbott","seat":"17A","plan":"hour","price":8.00,"session":{"from":29986000,"to":29986060}},"history":[]},{"purchase":{"receipt":"R-3703","passenger":"Tasha Greene","seat":"21E","plan":"hour","price":8.00,"session":{"from":29986025,"to":29986085}},"history":[]},{"purchase":{"receipt":"R-3704","passenger":"Emil Kowalski","seat":"10B","plan":"messaging","price":4.00,"session":{"from":29985990,"to":29986110}},"history":[]}]},{"id":"ZQ260-0106","number":"ZQ 260","origin":"MIA","destination":"GRU","airborne":{"from":29986660,"to":29987145},"service":{"outages":[{"span":{"from":29986745,"to":29986765},"source":"logged","cause":"Modem reset"}],"gaps":[{"span":{"from":29986860,"to":29986910},"area":"Amazon basin"}]},"cases":[{"purchase":{"receipt":"R-2601","passenger":"Beatriz Nogueira","seat":"20A","plan":"flight","price":24.00,"session":{"from":29986675,"to":29987145}},"history":[{"wrote":{"id":"C-212","received":29987431,"message":"Fine at first apart from a short drop, then nothing for more than an hour around sunrise.","reported":{"from":29986980,"to":29987050}}}]},{"purchase":{"receipt":"R-2602","passenger":"Samuel Ortiz","seat":"32H","plan":"three_hours","price":15.00,"session":{"from":29986935,"to":29987115}},"history":[{"wrote":{"id":"C-213","received":29988558,"message":"I couldn't tell my family that we'd be late. It was down for over a third of my pass.","reported":{"from":29986985,"to":29987055}}}]},{"purchase":{"receipt":"R-2603","passenger":"Lucia Ferreira","seat":"13C","plan":"flight","price":24.00,"session":{"from":29986700,"to":29987145}},"history":[]},{"purchase":{"receipt":"R-2604","passenger":"Andre Baptiste","seat":"26D","plan":"hour","price":8.00,"session":{"from":29986730,"to":29986790}},"history":[]},{"purchase":{"receipt":"R-2605","passenger":"Miriam Stein","seat":"5K","plan":"messaging","price":4.00,"session":{"from":29986810,"to":29987145}},"history":[]},{"purchase":{"receipt":"R-2606","passenger":"Joao Almeida","seat":"38B","plan":"hour","price":8.00,"session":{"from":29987020,"to":29987080}},"history":[]}]}]}
