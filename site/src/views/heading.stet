// What's being bought, for how long, and in which currency.
import widgets/toasts
import ../rules/billing { Term, max_months }
import ../rules/currency { Currency }
import ../state
import ./unsaved { InPlaceField }

fn set_term(typed: Str) {
  if typed.trim().to_int() is some(number) and Term.of(number) is some(term) {
    state.change(sheet => sheet.term = term)
  } else {
    toasts.show("A contract runs for 1 to {max_months} months.", kind: :warning)
  }
}

pub view Heading() {
  <div class="heading">
    <h1>
      <InPlaceField
        class="seamless"
        aria-label="Title"
        placeholder="What are you buying?"
        saved={state.sheet.title}
        on.save={state.change(sheet => sheet.title = value.trim())}
      />
    </h1>
    <label>
      "Contract term"
      <span class="input">
        <InPlaceField
          aria-label="Contract term in months"
          inputmode="numeric"
          saved="{state.term}"
          on.save={set_term(value)}
        />
        <span>"months"</span>
      </span>
    </label>
    <select
      aria-label="Currency"
      value={state.sheet.currency}
      on.change={state.change(sheet => sheet.currency = value)}
    >
      for currency in Currency.all { <option value={currency.name}>{currency.code}</option> }
    </select>
  </div>
}
