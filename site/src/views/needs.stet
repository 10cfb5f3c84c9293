// The one list of needs that both quotes are measured against.
import icons { Icon }
import unicode
import extra/sortable { Sortable }
import widgets/toasts
import ../rules/quote { Need, Side }
import ../rules/sheet { Sheet }
import ../state
import ./unsaved { AskBeforeLeaving, InPlaceField }
import ./words { vendor }

pub view Needs() {
  var name = ""

  fn add() {
    new_name = usable_name(state.sheet, @name, none) else return
    state.change(sheet => sheet.add_need(new_name))
    @name = ""
  }

  <p class="lead">
    "List everything that you'll have to pay for, in your own words. Include whatever either vendor "
    "excludes. If a quote covers only part of a need, make that two needs."
  </p>
  <section class="panel stack">
    <form on.submit={add()}>
      <input
        id="new-need"
        aria-label="New need"
        placeholder="Installation, training, support…"
        value={edit @name}
      />
      <button class="primary" disabled={@name.is_blank()}>"Add need"</button>
      if not @name.is_blank() { <AskBeforeLeaving/> }
    </form>
    if state.sheet.needs.is_empty() {
      <p class="empty">"No needs yet. What has to be done, whichever vendor you choose?"</p>
    }
    <Sortable
      items={state.sheet.needs}
      id={need => need.id}
      name={need => need.name}
      hidden={state.sheet.needs.is_empty()}
      label="Your needs"
      by_handle_only={true}
      on.move={state.change(sheet => sheet.move_need(value.id, value.to.index))}
    >
      view row(need) { <NeedRow need={need}/> }
    </Sortable>
  </section>
}

// Returns the name without its spaces, or none if it's blank or another need has it.
fn usable_name(sheet: Sheet, typed: Str, own_id: Int?) -> Text? {
  name = unicode.trim(typed)
  if name.is_empty() { return none }
  if sheet.need_named(name) is some(other) and other.id != own_id {
    toasts.show("“{name}” is already on the list.", kind: :warning)
    return none
  }

  name
}

fn coverage(side: Side, need: Need) -> Text {
  gap = state.sheet.gap_months(side, need, state.term) else return "covers it"
  if gap.first == 1 { "leaves it out" } else { "covers it until month {gap.first - 1}" }
}

view NeedRow(need: Need) {
  fn rename(typed: Str) {
    state.change(sheet => {
      name = usable_name(sheet, typed, need.id) else return
      sheet.rename_need(need.id, name)
    })
  }

  fn remove() {
    state.change(sheet => sheet.remove_need(need.id))
    state.offer_undo("Removed “{need.name}”. Any lines that covered it still count.")
  }

  <div class="need-row">
    <InPlaceField
      class="seamless"
      aria-label="Name of {need.name}"
      saved={need.name}
      on.save={rename(value)}
    />
    for side in Side.all {
      is_gap = state.sheet.is_gap(side, need, state.term)
      <span class="coverage side-{side.name}" class.missing={is_gap}>
        <Icon name={if is_gap { icons.circle_dashed } else { icons.check }}/>
        "{vendor(side)} {coverage(side, need)}"
      </span>
    }
    <button class="ghost icon" aria-label="Remove {need.name}" on.click={remove()}>
      <Icon name={icons.trash_2}/>
    </button>
  </div>
}
