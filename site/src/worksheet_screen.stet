// One of the applicant's own worksheets.
import calls
import icons { Icon }
import ../../src/worksheet { Application }
import ../../src/worksheets
import ./floor_editor { floor_editor }
import ./layout { Shell }
import ./same_address { AlsoAtThisAddress }
import ./status { DecisionNotice, History, StatusBadge }
import ./submit_dialog { SubmitDialog }
import ./toolbar { Toolbar }
import ./worksheet_menu { WorksheetMenu }
import ./workspace { Workspace }

view WorksheetScreen(id: Text) at "/worksheets/{id}" in Shell {
  live sheet = await Server.worksheets.open(id)
  live others = await Server.worksheets.others(id)
  live editor = floor_editor(id, @sheet.application.floor, @sheet.is_editable)
  live premises = @sheet.application.premises

  // A change that's still on its way is shown, unless it's too late for it to be saved.
  live shown = if @sheet.is_editable {
    Application { ..@sheet.application, floor: @editor.floor }
  } else {
    @sheet.application
  }

  live decision = calls.deciding_on(@shown)

  // How many rounds there were when she opened the dialog. It closes if there's another.
  var rounds_seen: Int? = none

  <title>{@premises.name}</title>
  <header class="sheet-header">
    <hgroup>
      <h1>{@premises.name}</h1>
      <p><StatusBadge status={@sheet.status}/>" {@premises.address}"</p>
    </hgroup>
    <div class="row">
      if @sheet.is_editable {
        <button
          class="primary"
          disabled={@shown.floor.occupants() == 0 or @editor.trial.is_on()}
          on.click={@rounds_seen = @sheet.history.size}
        >
          <Icon name={icons.send}/>"Submit for inspection"
        </button>
      }
      <WorksheetMenu sheet={@sheet} seen={@decision.seen}/>
    </div>
  </header>
  if @sheet.status is :submitted {
    <p class="alert">
      "This is waiting for an inspector. It can't be changed unless they return it."
    </p>
  }
  <DecisionNotice history={@sheet.history}/>
  if @editor.trial.is_on() { <TrialNotice editor={@editor}/> }
  <Workspace
    floor={@shown.floor}
    rule={@shown.rule}
    recheck={@sheet.recheck}
    is_editable={@sheet.is_editable}
    trial={@editor.trial}
    on.change={@editor.change(value)}
    on.try_widths={
      @editor.try_widths(value)
      Window.scroll_into_view("trial")  // On a phone it's far above the button.
    }
  >
    view toolbar(room) {
      if @sheet.is_editable { <Toolbar editor={@editor} selected_room={room}/> }
    }
  </Workspace>
  <AlsoAtThisAddress others={@others} is_office={false}/>
  <History history={@sheet.history}/>
  if @rounds_seen is some(rounds_seen) and rounds_seen == @sheet.history.size {
    <SubmitDialog
      id={id}
      seen={@decision.seen}
      rounds_seen={rounds_seen}
      is_another_waiting={@others.is_one_waiting}
      on.close={@rounds_seen = none}
    />
  }
}

view TrialNotice(editor: floor_editor) {
  <div id="trial" class="alert warning trial" role="status">
    <div>
      <strong>"This is a trial."</strong>
      " The drawing, verdict and figures use these widths, which aren't saved. You can't submit until you stop trying them."
      <ul>
        for door in editor.floor.doors {
          if editor.trial.door(door.id) is some(it) { <li>"{door.title()}: {it.describe()}"</li> }
        }
      </ul>
    </div>
    <button on.click={editor.stop_trying()}>"Stop trying"</button>
  </div>
}
