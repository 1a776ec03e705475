// The Cancel of a dialog whose form keeps a draft.
pub view CancelButton(on.close, ...button) {
  <button
    type="button"
    on.click={
      form.reset()
      on.close()
    }
    ...
  >
    "Cancel"
  </button>
}
