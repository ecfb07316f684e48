// One of the applicant's own worksheets.
import ../../src/worksheets
import ./layout { Shell }
import ./workspace { Workspace }

view WorksheetScreen(id: Text) at "/worksheets/{id}" in Shell {
  live sheet = await Server.worksheets.open(id)
  live premises = @sheet.application.premises

  <title>{@premises.name}</title>
  <header>
    <hgroup>
      <h1>{@premises.name}</h1>
      <p>{@premises.address}</p>
    </hgroup>
  </header>
  <Workspace floor={@sheet.application.floor} rule={@sheet.application.rule}/>
}
