// The part of a line's form that says how long it covers one need.
import ../rules/typed_line { TypedCover }

pub view CoverField(need: Str, is_fee: Bool, typed: TypedCover, on.change: TypedCover) {
  <div class="field-row">
    <label>
      "Cover for {need}"
      <select value={typed.length} on.change={on.change(TypedCover { ..typed, length: value })}>
        <option value="unstated">
          if is_fee { "As long as the fee" } else { "Not stated" }
        </option>
        <option value="until">"Until a month"</option>
        <option value="for_good">"For good"</option>
      </select>
    </label>
    if typed.length == :until {
      <label>
        "Last month"
        <input
          aria-label="Last month for {need}"
          inputmode="numeric"
          value={typed.month}
          on.input={on.change(TypedCover { ..typed, month: value })}
        />
      </label>
    }
  </div>
}
