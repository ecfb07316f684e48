// The capacity rule. Inspectors get a form to change it, which previews what each width would
// serve.
import editing { Draft }
import fields
import locale
import extra/data_table
import widgets/toasts
import ../../share/capacity { CapacityRule }
import ../../share/plan
import ../../share/plan { Width }
import ../../src/account
import ../../src/capacity_rules { ListedChange }
import ./layout { Field, Shell }

view CapacityScreen() at "/capacity-rule" in Shell {
  live me = await Server.account.me()
  live book = await Server.capacity_rules.book()
  live may_set = @me.role is not :applicant
  var draft = Draft.of(@book.current)
  live proposed = if @may_set and @draft.value() is some(typed) { typed } else { @book.current }

  <title>"Capacity rule"</title>
  <hgroup>
    <h1>"Capacity rule"</h1>
    <p>"How many people the permit office lets a door serve."</p>
  </hgroup>
  if @book.changes.is_empty() {
    <p class="alert warning">
      "This is the app's starting rule. No inspector has set one yet, and nothing can be approved until one does."
    </p>
  }
  <div class="columns">
    <div class="stack">
      <p class="rule">{@book.current.describe()}</p>
      <p class="muted">
        "Capacity is rounded down to whole people. A door that's unmeasured or too narrow carries nobody."
      </p>
      <SecondWayOut rule={@book.current}/>
      if @may_set {
        <form
          class="card"
          edits={edit @draft}
          key={1}
          on.submit={
            await Server.capacity_rules.set(form)
            toasts.show("The rule is set.", kind: :success)
          }
        >
          <div class="rule-fields">
            <Field label="People served" inputmode="numeric" value={edit @draft.people} required/>
            <Field
              label="Per width (in)"
              inputmode="decimal"
              value={edit @draft.per_width}
              required
            />
            <Field
              label="Minimum width (in)"
              inputmode="decimal"
              value={edit @draft.min_width}
              required
            />
          </div>
          <div class="rule-fields">
            <Field label="Allowance (people)" inputmode="numeric" value={edit @draft.allowance}/>
            <Field label="Share (percent)" inputmode="numeric" value={edit @draft.share}/>
          </div>
          <p class="muted">
            "Give both to require a second way out, or leave both blank for no check."
          </p>
          <p class="muted">
            "Drafts follow a new rule at once. A submitted worksheet keeps its figures, but has to pass under both rules to be approved."
          </p>
          <footer><button class="primary">"Set the rule"</button></footer>
        </form>
      }
      if not @book.changes.is_empty() { <RuleHistory changes={@book.changes}/> }
    </div>
    <CommonWidths current={@book.current} proposed={@proposed}/>
  </div>
}

view SecondWayOut(rule: CapacityRule) {
  <p class="muted second-way-out">
    "An allowance and a share require a second way out. A floor then fails if it has a critical door: one that, if it alone were blocked, would leave more than the allowance inside, and would leave somebody inside even if each room held only that share of its occupants, rounded up."
    if rule.critical_check() is none { " This rule has neither, so there's no such check." }
  </p>
}

view RuleHistory(changes: List<ListedChange>) {
  <h2>"History"</h2>
  <ul class="list">
    for change in changes {
      <li>
        <div>
          {change.rule.describe()}
          <small>"Set by {change.inspector}, {locale.date_time(change.set_at)}"</small>
        </div>
      </li>
    }
  </ul>
}

const common_widths: List<Width> = [28, 30, 32, 36, 42, 44, 48, 60, 72]

data WidthRow { width: Text, current: Int, proposed: Int }

WidthRow is fields.Fields

view CommonWidths(current: CapacityRule, proposed: CapacityRule) {
  live rows = common_widths.map(width => WidthRow {
    width: plan.inches_text(width),
    current: current.capacity(width),
    proposed: proposed.capacity(width),
  })

  live columns = [
    data_table.column("width", "Clear width", sortable: false),
    data_table.column("current", "People served", sortable: false),
    data_table.column("proposed", "With your change", sortable: false, hidden: proposed == current),
  ]

  live table = data_table.table(@rows, row => row.width, @columns)

  <data_table.Table table={@table} label="Common widths" cards={false}/>
}
