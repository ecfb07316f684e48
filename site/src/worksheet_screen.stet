// One of the applicant's own worksheets.
import ../../src/worksheets
import ./floor_editor { floor_editor }
import ./layout { Shell }
import ./toolbar { Toolbar }
import ./workspace { Workspace }

view WorksheetScreen(id: Text) at "/worksheets/{id}" in Shell {
  live sheet = await Server.worksheets.open(id)
  live premises = @sheet.application.premises
  live editor = floor_editor(id, @sheet.application.floor)

  <title>{@premises.name}</title>
  <header>
    <hgroup>
      <h1>{@premises.name}</h1>
      <p>{@premises.address}</p>
    </hgroup>
  </header>
  <Workspace
    floor={@editor.floor}
    rule={@sheet.application.rule}
    is_editable={true}
    on.change={@editor.change(value)}
  >
    view toolbar(room) { <Toolbar editor={@editor} selected_room={room}/> }
  </Workspace>
}
