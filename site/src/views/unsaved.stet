// Keeps a reload or a closed tab from silently losing what's been typed.
import router

// The browser asks first for as long as this is drawn.
pub view AskBeforeLeaving() {
  task ask {
    await router.ask_before_leaving("Leave without saving what you've typed?")
  }
}

// A field that's saved at Enter, or when it's left.
pub view InPlaceField(saved: Str, on.save: Text, ...input) {
  var draft: Text? = none

  <input
    ...
    value={@draft else saved}
    on.input={@draft = value}
    on.change={
      @draft = none
      on.save(value)
    }
    on.blur={@draft = none}
  />
  if (@draft else saved) != saved { <AskBeforeLeaving/> }
}
