// Where an agent loads her own files, or starts over.
import browser
import icons { Icon }
import uploads
import widgets/dialog
import ../files/loading { Report, Sheet }
import ../files/rows { Kind }
import ../files/sample
import ../rules/desk { Desk }
import ../rules/flight { Flight }
import ../state
import ./shell { Shell }

// A file that's wrong throughout would otherwise list every one of its lines.
const max_problems_shown = 20

table advice(kind: Kind) -> Str {
  :flights   => "One row for each day's flight. The other files refer to it by the id under flight."
  :gaps      => "Where buyers were told that there's no coverage. These minutes aren't refunded."
  :outages   => "What the aircraft recorded. Rows may overlap, and each minute counts once."
  :purchases => "The plan is hour, three_hours, flight or messaging. The price is in dollars."
  :claims    => "Add down_from and down_to for when the passenger says that it was down."
}

view FilesScreen() at "/files" in Shell {
  var reports: List<Report> = []

  action load(files: List<File>) {
    queue if running

    var sheets = List<Sheet>(), unread = List<Report>()
    for file in files {
      name = Files.name(file)
      match await Files.read_text(file) {
        some(text) => sheets.push(Sheet { name, text })
        none => unread.push(Report {
          name,
          kind: none,
          problems: ["Save it as CSV in UTF-8, and try again."],
        })
      }
    }

    @reports = state.load(sheets) + unread
  }

  action start_over(question: Text, accept: Text, desk: Desk) {
    skip if running

    detail = "Everything that's loaded goes, along with every decision."
    if await dialog.confirm(question, detail: detail, accept: accept, is_destructive: true) {
      if state.start_over(desk) { @reports = [] }
    }
  }

  <title>"Files · Lost Minutes"</title>
  <main class="flow">
    <header>
      <hgroup>
        <h1>"Files"</h1>
        <p>"The desk starts with a made-up week. What you load stays in this browser."</p>
      </hgroup>
      <button on.click={start_over("Go back to the sample week?", "Restore", sample.week())}>
        "Restore the sample"
      </button>
      <button on.click={start_over("Empty the desk?", "Empty it", Desk())}>"Empty the desk"</button>
    </header>
    <uploads.DropZone class="empty" on.files={load(value)}>
      <Icon name={icons.file_up}/>
      <p>
        "Drop CSV files here, all together or in the order below. Times are UTC, as in 2027-01-04 22:30."
      </p>
      <uploads.FileButton class="primary" accept=".csv,text/csv" on.files={load(value)}>
        "Choose files"
      </uploads.FileButton>
    </uploads.DropZone>
    <div class="stack reports" role="status">
      for i, report in @reports key i { <FileReport report={report}/> }
    </div>
    <ul class="list kinds">
      for kind in Kind.all { <KindRow kind={kind}/> }
    </ul>
  </main>
}

view FileReport(report: Report) {
  live hidden = report.problems.size - max_problems_shown
  live is_whole =
    report.problems.is_empty() and report.ignored.is_empty() and report.stopped_by is none
  live ignored = report.ignored.map(heading => "“{heading}”")

  <div class={if @is_whole { "alert success" } else { "alert warning" }}>
    <div>
      <b>"{report.name}: {report.added} added, {report.already_loaded} already loaded"</b>
      if not @ignored.is_empty() {
        <p>"Ignored {@ignored.size.with_noun("heading", "headings")}: {@ignored.join(", ")}."</p>
      }
      for i, problem in report.problems if i < max_problems_shown key i { <p>{problem}</p> }
      if @hidden > 0 { <p>"And {@hidden} more."</p> }
      if report.stopped_by is some(why) { <p>"The rest wasn't read, because {why}."</p> }
    </div>
  </div>
}

view KindRow(kind: Kind) {
  fn download() {
    sheet = sample.sheet(kind)
    Files.download(File([sheet.text], sheet.name))
  }

  <li>
    <div>
      <b>{kind.title}</b>
      <small>{advice(kind)}</small>
      <code>{kind.needed_columns().join(", ")}</code>
    </div>
    <span class="loaded number">
      "{state.desk.flights.sum(flight => count(flight, kind))} loaded"
    </span>
    <button class="ghost" aria-label="Download the sample {kind.name}" on.click={download()}>
      <Icon name={icons.download}/><span class="wide-only">"Sample"</span>
    </button>
  </li>
}

fn count(flight: Flight, kind: Kind) -> Int {
  match kind {
    :flights => 1
    :gaps => flight.service.gaps.size
    :outages => flight.service.outages.count(outage => outage.source == :logged)
    :purchases => flight.cases.size
    :claims => flight.cases.sum(case => case.complaints().size)
  }
}
