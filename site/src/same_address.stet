// Links a worksheet's screen to the other worksheets for its address.
import ../../src/same_address { Others }
import ./status { StatusBadge }
import ./verdict_views { people }

pub view AlsoAtThisAddress(others: Others, is_office: Bool) {
  if others.latest.is_empty() { return }
  <div class="same-address card screen-only">
    <h2>"Also at this address"</h2>
    <ul class="list">
      for other in others.latest {
        <li>
          <div>
            if is_office {
              <a href="/office/{other.id}">{other.name}</a>
            } else {
              <a href="/worksheets/{other.id}">{other.name}</a>
            }
            if other.applicant is some(applicant) { <small>{applicant}</small> }
          </div>
          <StatusBadge status={other.status}/>
          <span class="number">{people(other.occupants)}</span>
        </li>
      }
    </ul>
    if others.more > 0 { <p class="muted">"and {others.more.with_commas()} more"</p> }
  </div>
}
