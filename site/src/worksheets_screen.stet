// An applicant's own worksheets.
import icons { Icon }
import router
import widgets/dialog
import widgets/relative_time { RelativeTime }
import ../../share/report { Report }
import ../../src/worksheets { ListedWorksheet }
import ./drawing/thumbnail { BlankThumbnail, Thumbnail }
import ./layout { Field, Shell }
import ./status { StatusBadge }
import ./verdict_views { VerdictLine }

const pictures_at_once = 12

view WorksheetsScreen() at "/worksheets" in Shell {
  live sheets = await Server.worksheets.list()
  var is_creating = false
  var pictured = pictures_at_once

  // A full list has some 18,000 shapes, so it opens before those further down are drawn.
  task draw_more {
    restart on @sheets.size

    while @pictured < @sheets.size {
      await sleep(50ms)
      @pictured += pictures_at_once
    }
  }

  <title>"My worksheets"</title>
  <header>
    <hgroup>
      <h1>"My worksheets"</h1>
      <p>"One for each floor. Nobody else sees a worksheet until you submit it."</p>
    </hgroup>
    <button class="primary" on.click={@is_creating = true}>
      <Icon name={icons.plus}/>"New worksheet"
    </button>
  </header>
  if @sheets.is_empty() {
    <div class="empty">
      <Icon name={icons.door_open}/>
      <h2>"No worksheets yet"</h2>
      <p>"You'll need the number of people in each room, and a tape measure for the doors."</p>
      <button
        on.click={
          id = await Server.worksheets.create_example()
          router.push("/worksheets/{id}")
        }
      >
        "Try an example studio"
      </button>
    </div>
  }
  <ul class="worksheets">
    for i, sheet in @sheets {
      <WorksheetCard sheet={sheet} is_pictured={i < @pictured}/>
    }
  </ul>
  if @is_creating { <NewWorksheetDialog on.close={@is_creating = false}/> }
}

view WorksheetCard(sheet: ListedWorksheet, is_pictured: Bool) {
  live premises = sheet.application.premises
  live report: Report? = if is_pictured {
    Report(sheet.application.floor, sheet.application.rule)
  } else {
    none
  }

  <li class="card">
    if @report is some(report) {
      <Thumbnail report={report} verdict={sheet.verdict}/>
    } else {
      <BlankThumbnail/>
    }
    <div class="ends">
      <h2><a href="/worksheets/{sheet.id}">{@premises.name}</a></h2>
      <StatusBadge status={sheet.status}/>
    </div>
    <p class="muted">{@premises.address}</p>
    <div class="ends">
      <VerdictLine verdict={sheet.verdict} occupants={sheet.application.floor.occupants()}/>
      <small class="muted"><RelativeTime at={sheet.changed_at} is_past={true}/></small>
    </div>
  </li>
}

view NewWorksheetDialog(on.close) {
  <dialog.Dialog aria-label="Start a worksheet" on.close={on.close()}>
    <h2>"Start a worksheet"</h2>
    <form
      on.submit={
        id = await Server.worksheets.create(form)
        router.push("/worksheets/{id}")
      }
    >
      <Field label="Business or venue" name="name" required autofocus autocomplete="off"/>
      <Field label="Address and floor" name="address" required autocomplete="off"/>
      <footer>
        <button type="button" on.click={on.close()}>"Cancel"</button>
        <button class="primary">"Create"</button>
      </footer>
    </form>
  </dialog.Dialog>
}
