// The part of a line's form that says how long it covers one need.
import ../rules/quote { Cover }
import ./controls { typed_month }

pub type Length = unstated | until | for_good

// `month` is kept while another length is chosen, but isn't read.
pub data TypedCover { length: Length, month: Text = "" }

pub data NotAMonth {}

pub fn write_cover(cover: Cover?) -> TypedCover {
  match cover {
    none => TypedCover { length: :unstated }
    some(:until(month)) => TypedCover { length: :until, month: "{month}" }
    some(:for_good) => TypedCover { length: :for_good }
  }
}

pub fn read_cover(typed: TypedCover) -> Cover? {
  match typed.length {
    :unstated => none
    :until => :until(typed_month(typed.month) else fail NotAMonth {})
    :for_good => :for_good
  }
}

pub view CoverField(need: Str, is_fee: Bool, typed: TypedCover, on.change: TypedCover) {
  <div class="field-row">
    <label>
      "Cover for {need}"
      <select value={typed.length} on.change={on.change(TypedCover { ..typed, length: value })}>
        <option value="unstated">
          if is_fee { "As long as the fee" } else { "Not stated" }
        </option>
        <option value="until">"Until a month"</option>
        <option value="for_good">"For good"</option>
      </select>
    </label>
    if typed.length == :until {
      <label>
        "Last month"
        <input
          aria-label="Last month for {need}"
          inputmode="numeric"
          value={typed.month}
          on.input={on.change(TypedCover { ..typed, month: value })}
        />
      </label>
    }
  </div>
}
