// What the forms share.
import time
import widgets/dialog
import ../rules/tire { TireSize }
import ../screens
import ../store

// A click outside doesn't close it, since that would lose what has been typed. `extra` is for a
// button such as Delete.
pub view FormDialog(title: Str, problem: Text?, on.save, extra: view(), children: view()) {
  <dialog.AlertDialog aria-label={title} on.close={screens.close()}>
    <form on.submit={on.save()}>
      <h2>{title}</h2>
      <div class="fields">children()</div>
      if problem is some(message) { <p class="alert danger" role="alert">{message}</p> }
      <footer>
        extra()
        <button type="button" class="end" on.click={screens.close()}>"Cancel"</button>
        <button class="primary">"Save"</button>
      </footer>
    </form>
  </dialog.AlertDialog>
}

pub view SizeField(edit size: TireSize) {
  <label>
    "Tire size"
    <select value={edit @size}>
      for choice in TireSize.all { <option value={choice.name}>{choice.label}</option> }
    </select>
  </label>
}

// `typed` is none until the date is changed. That means the day of saving, which can be later than
// the one that's shown.
pub view DateField(edit typed: time.Date?) {
  <label>
    "Date"
    <input type="date" required value={@typed else store.shop.day} on.input={@typed = value}/>
  </label>
}
