# Reviews

## 2027-01-08, at 101a6ff

I ran the built page in Chromium, and found one bug, a small one. No sum of money was wrong.

I tried about 330 random payments, credits, settlements, outages, withdrawals, late files and Undos,
and checked each amount that was shown and saved against a separate model. I also tried double
clicks at five screen sizes, two tabs, full storage, a save that's cut short, two older versions of
the page, odd amounts and times, some 40 odd CSV files, both downloads, and a desk of 24,000
purchases. I didn't try killing the browser.

### Bug: a passenger's letter can get a valid claims file refused

On the sample week, load this as claims.csv:

    claim,receipt,received,message
    C-301,R-5103,2027-01-07 10:00,"I could not:
    read my email;
    join my call;
    send a file;
    text my family."

- **The right answer** is "1 added", with R-5103 in the queue. It's valid CSV, its first line has
  just the columns that the Files screen asks for, and it loads once the semicolons are taken out.
- **The page says** "0 added, 0 already loaded. Its first line doesn't name the columns of any of the
  five files." That's untrue, and gives the agent nothing to mend. The claim isn't queued.

Two more files get the same answer. Here `\t` is a tab and `\n` a new line.

- The same header with these two rows. Neither loads, though both do with spaces for the tabs:
  `C-302,R-5103,2027-01-07 10:00,"It kept dropping. My speed tests:\n18:10\t0.0\n18:20\t0.0\n18:30\t0.1\n18:40\t0.0"`
  and `C-303,R-5104,2027-01-07 10:05,Down`.
- A file with semicolons between its cells, which the page otherwise takes:
  `claim;receipt;received;message` and
  `C-306;R-5103;2027-01-07 10:00;"Dear Sir,\nI paid, and it never worked.\nRegards,\nOwen"`.

I saw it only in short files. A letter like these loaded when 30 plain claims followed it.

### For the owner to decide

I saw each of these, starting from the sample week. They may be deliberate, but could hurt someone.

1. **The price limit can take a bonus back.** Credit R-1001 $8.50, which gives $10.63, and confirm
   02:20–05:20. She's then due $13.37, and not the $15.50 that the ticket's rule gives. She ends with
   $24.00, as she would have with no bonus, but $2.13 more of it is credit. Those who are due the
   whole price get no bonus at all, like three of the five to pay on ZQ 881. README.md asks about
   this.
2. **A mistake in a file can't be corrected after a reload,** except by emptying the desk, and
   there's no backup. A $24.00 pass that's loaded as 240.00 is ticked to be paid $85.00 in ZQ 104's
   settlement, and its corrected row is refused. A gap of 23:00–03:00 that's loaded for ZQ 104 by
   mistake takes R-1001's suggestion to $0.00 for good. A chargeback that's picked by mistake is as
   final: R-8801 can then get none of his $29.00.
3. **Decisions go on being taken when they can't be saved.** With storage full, the page says that it
   couldn't save, but also says "Settled as S-1" and offers the replies. After a reload those cases
   are unpaid, so they could be paid twice. A save that can't be read loses every decision too.
4. **A misspelled heading drops a claim's times with no warning.** With `Down from,Down to` for
   `down_from,down_to`, the file loads as a success. R-2603's report of 03:05–03:50 is lost, so a
   settlement ticks her to be paid $2.00. With the right headings, R-2604's same report is left for
   the agent.
5. **"No outage" can be given though the log has one, if it's inside a gap.** Log 19:40–20:10 on
   ZQ 512, and decline R-5101 for that reason. His session was 19:20–20:20, and he's told "Our records
   show no outage during the time that you bought."
6. **A receipt in other capitals is another purchase.** Load R-1002's row again as `r-1002`. The
   settlement ticks Tomas Lindqvist for a second $8.50.
7. **Going back to an older version of the page loses bonuses.** After one save there, R-1001's
   $10.63 all counts as payment, so 02:45–03:40 leaves her due $3.37 and not $5.50. A version from
   before settlements also drops S-1 and its replies. An old tab that was merely left open did no
   such harm, since it couldn't save.
8. **A cent closes a case with no note.** Pay R-1001 $0.01 of her $8.50. The reply gives no reason,
   and the rest leaves "Due in the queue". As credit, each cent earns a cent of bonus.
9. **Both downloads put an apostrophe before some plain receipts,** such as `'0012345` and
   `'1251234567890`, so a program that matches on the receipt would miss them. README.md mentions
   only formulas.
10. **A claim that's loaded for the wrong receipt stays there** when its row is corrected. Load C-301
    for R-2603 and then for R-2604, and both are thanked for writing.
11. **Two tabs that save at the same instant lose one decision,** as they did in 10 tries of 10. It
    took a script to press both buttons at once.
12. **A flight with many short outages is slow to work on.** With 300 buyers and 100 outages, opening
    a case or deciding it takes about 4 seconds, and each change to an outage's times about 3.

## 2027-01-08, second review, at f764d37

I ran the built page in Chromium where the review above hadn't looked, and found one more small bug.
I saw no wrong sum, panic or unreadable save. The code hasn't changed, so the bug above is still open.

I tried killing and quitting the browser, blocked and cleared storage, the host going down, Back and
Forward between previews, and Undo under each open form. I tried the tables' filters, sorts and
searches, a held Enter, the slider by keyboard, another locale and time zone, dark and high-contrast
modes, control characters and markup in names, extra columns, and passes at $0 and $10,000. Two tabs
took 1,400 random steps, in which I watched only for errors. With 300 claims on one flight, and with
3,000 on 60, no step took 2 seconds. I tried no other browser.

### Bug: two extra columns with one name get a whole file refused

On the sample week, load this as claims.csv. A help desk's export can repeat a heading like this.

    claim,receipt,received,message,tag,tag
    C-301,R-5103,2027-01-07 10:00,It never worked.,wifi,refund

- **The right answer** is "1 added", with R-5103 in the queue. README.md says that a file's kind is
  told from its columns and that "Others are ignored". Each column that a claim needs is there once.
- **The page says** "0 added, 0 already loaded. The rest wasn't read, because two columns have the
  same name, on line 1." The claim isn't queued. That's at least true, though it doesn't say which
  columns. The file loads once the last heading is `tag2`.

### For the owner to decide

I saw each of these, starting from the sample week. They're numbered on from the list above.

13. **A crash can lose a settlement whose replies are already downloaded.** Pay R-1005, settle ZQ 260
    7 seconds later, and kill the browser. The settlement was gone after kills at 1, 8, 20 and 40
    seconds, and kept at 70. The page comes back with no warning and those cases unpaid, so they
    could be paid twice. README.md names this gap. An ordinary quit lost nothing.
14. **A settlement answers a letter that the agent may never have seen.** Load a claim for R-2603
    with no times, which says "My bank has already reversed this charge." ZQ 260's preview has her
    to be paid $2.00, in a row just like that of R-2604, who never wrote. The five reasons allow
    that, but nothing in the preview says who has an unanswered letter.
15. **Undo frees a settlement's number, even after its replies are downloaded.** Settle ZQ 260,
    download, Undo, and settle ZQ 104. There are then two different files for S-1, and the desk has
    no trace of the first. Undo doesn't ask, and there's no Redo.
16. **Two stray quotes swallow the claims between them, and the load shows as a success.** This is
    valid CSV for one claim, so it gives "1 added". The last two rows become part of R-5103's letter,
    and their passengers aren't queued.

        claim,receipt,received,message
        C-310,R-5103,2027-01-07 10:00,"It never worked
        C-311,R-5104,2027-01-07 10:05,Down all flight
        C-312,R-8803,2027-01-07 10:10,No signal on my iPad 11"

17. **The Files screen still says "1 added", in green, after that load is undone.** The claim is
    gone, and only the count of loaded claims, further down, goes on showing it.
18. **In high-contrast mode the timelines have no bars.** With forced colors, a case shows captions
    such as "70 min" on a blank ground, so lost time can't be told from usable. The totals remain.
19. **A reply names no receipt or date.** Load two $8.00 hour passes for one passenger on ZQ 104,
    bought at 23:10 and 00:20, and settle. Both replies are the same to the letter, so two refunds of
    $4.00 read as one that was sent twice.
20. **A free pass is queued by a confirmed outage, and has to be declined by hand.** Load a $0.00
    messaging pass on ZQ 104 from 22:45, and confirm 02:45–03:40. A settlement leaves it, and its
    only reasons are "Already charged back" and "Another reason". Many free passes would mean as
    many declines, to people who never asked.
21. **Decisions in the same minute aren't listed in the order that they were made.** Pay R-2601,
    R-1001, R-1005 and R-8801 within a minute. The ledger, which otherwise has the latest first, has
    R-2601 at the top and R-8801 fourth. So its top line isn't the one that Undo would take back.
