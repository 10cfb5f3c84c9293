// What's being bought, for how long, and in which currency.
import ../rules/sheet { Currency }
import ../state

pub view Heading() {
  <div class="heading">
    <h1>
      <input
        class="seamless"
        aria-label="Title"
        placeholder="What are you buying?"
        value={state.sheet.title}
        on.change={state.change(sheet => sheet.title = value.trim())}
      />
    </h1>
    <label>
      "Contract term"
      <span class="input">
        <input
          aria-label="Contract term in months"
          inputmode="numeric"
          value={state.sheet.term}
          on.change={state.change(sheet => sheet.term = value)}
        />
        <span>"months"</span>
      </span>
    </label>
    <select
      aria-label="Currency"
      value={state.sheet.currency}
      on.change={state.change(sheet => sheet.currency = value)}
    >
      for currency in Currency.all { <option value={currency.name}>{currency.code}</option> }
    </select>
  </div>
}
