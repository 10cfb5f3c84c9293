// Fields that several forms use.
import locale
import ../rules/amounts { Typed, read_field }
import ../rules/billing { Billing }
import ../state

pub fn typed_amount(text: Str) -> Typed {
  read_field(text, locale.decimal_mark(), state.sheet.currency)
}

pub view BillingField(edit billing: Billing) {
  <label class="paid">
    "Paid"
    <select value={edit @billing}>
      for choice in Billing.all { <option value={choice.name}>{choice.label}</option> }
    </select>
  </label>
}
