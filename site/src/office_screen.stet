// The inspectors' trays of submitted worksheets.
import router
import extra/data_table
import widgets/relative_time { RelativeTime }
import widgets/tabs
import ../../src/office { ListedCase, Tray }
import ./layout { Shell }
import ./status { StatusBadge }
import ./verdict_views { VerdictLine }

view OfficeScreen(
  tray: Tray = :waiting,
  search: Text = "",
  cursor: Text = "",
) at "/office" in Shell {
  live page = await Server.office.list(tray, search, cursor)

  <title>"Inspections"</title>
  <header>
    <hgroup>
      <h1>"Inspections"</h1>
      <p>
        if tray is :waiting {
          "The longest wait is first."
        } else {
          "The latest decision is first."
        }
      </p>
    </hgroup>
    <form class="row" role="search" on.submit={find(tray, form)}>
      <input
        type="search"
        name="words"
        value={search}
        aria-label="Name, address or applicant"
        placeholder="Name, address or applicant"
      />
      <button>"Search"</button>
    </form>
  </header>
  <tabs.Tabs
    id="trays"
    aria-label="Trays"
    items={Tray.all}
    selected={tray}
    on.select={find(value, search)}
  >
    view label(it) {
      if it is :waiting { "Waiting" } else { "Decided" }
    }
  </tabs.Tabs>
  <tabs.Panel id="trays">
    <CaseTable cases={@page.cases} empty={empty_text(tray, search, cursor)}/>
  </tabs.Panel>
  <nav class="row" aria-label="Pages">
    if not cursor.is_empty() {
      <a href="/office?tray={tray.name}&search={search}">"First page"</a>
    }
    if @page.next is some(next) {
      <a class="end" href="/office?tray={tray.name}&search={search}&cursor={next}">"Next page"</a>
    }
  </nav>
}

fn find(tray: Tray, words: Text) { router.replace("/office?tray={tray.name}&search={words}") }

fn empty_text(tray: Tray, search: Str, cursor: Str) -> Str {
  if not cursor.is_empty() {
    return "There are no more. Go back to the first page for the rest."
  }

  if not search.is_empty() { return "Nothing here matches that search." }
  if tray is :waiting { "Nothing is waiting." } else { "Nothing has been decided yet." }
}

const columns = [
  data_table.column("premises", "Worksheet", cell_class: "wrap", has_data: false),
  data_table.column("applicant", "Applicant", sortable: false, cell_class: "wrap"),
  data_table.column("submitted_at", "Submitted", sortable: false),
  data_table.column("occupants", "Occupants", sortable: false),
  data_table.column("verdict", "Verdict", cell_class: "wrap", has_data: false),
  data_table.column("status", "Status", sortable: false, cell_class: "card-top"),
]

view CaseTable(cases: List<ListedCase>, empty: Str) {
  live table = data_table.table(cases, it => it.id, columns, data_table.Query {
    page_size: max(1, cases.size),
  })

  <data_table.Table table={@table} label="Submitted worksheets" empty={empty}>
    view cell(listed, field) {
      match field {
        "premises" => <div>
          <a class="row-link" href="/office/{listed.id}">{listed.premises.name}</a>
          <small class="address muted">{listed.premises.address}</small>
        </div>
        "submitted_at" => <RelativeTime at={listed.submitted_at} is_past={true}/>
        "verdict" => <VerdictLine verdict={listed.verdict} occupants={listed.occupants}/>
        "status" => if listed.status is :submitted and listed.rounds > 1 {
          <span class="badge hue-2">"Resubmitted"</span>
        } else {
          <StatusBadge status={listed.status}/>
        }
        else => "{@table.cell_text(listed, field)}"
      }
    }
  </data_table.Table>
}
