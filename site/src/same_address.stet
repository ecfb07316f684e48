// Links a worksheet's screen to the other worksheets for its address.
import ../../src/same_address { Others }
import ./status { StatusBadge }
import ./verdict { people }

pub view AlsoAtThisAddress(others: Others) {
  if others.latest.is_empty() { return }
  <section class="same-address screen-only">
    <h2>"Also at this address"</h2>
    <ul class="list">
      for other in others.latest {
        <li>
          <div><a href="/worksheets/{other.id}">{other.name}</a></div>
          <StatusBadge status={other.status}/>
          <span class="number">{people(other.occupants)}</span>
        </li>
      }
    </ul>
    if others.more > 0 { <p class="muted">"and {others.more.with_commas()} more"</p> }
  </section>
}
