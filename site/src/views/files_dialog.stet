// The buttons for spreadsheets and backups, and for starting over.
import uploads { FileButton }
import widgets/dialog
import ../files
import ../screens
import ../sheets
import ../store

pub view FilesDialog() {
  var replaced = store.replaced_texts()

  <dialog.Dialog aria-label="Files" on.close={screens.close()}>
    <div class="stack">
      <h2>"Files"</h2>
      <Group
        title="Spreadsheet"
        hint="Export one to see the columns. An import adds new tires and their trucks. A tire that's already here takes the sheet's diameter, tread and new repairs, and stays where it is. If its size or type differs, nothing is imported. A figure that still equals its “when exported” column is skipped."
      >
        <button on.click={sheets.export_sheet()}>"Export CSV"</button>
        <FileButton
          accept=".csv"
          multiple={false}
          on.files={for file in value { sheets.import_tire_sheet(file) }}
        >
          "Import CSV"
        </FileButton>
      </Group>
      <Group
        title="Readings"
        hint="A CSV file with the columns Serial, Date (as 2027-03-26), Tread and, optionally, Diameter. An export with a Date column will do, since a figure that still equals its “when exported” column is skipped. If any row is wrong, nothing is imported."
      >
        <FileButton
          accept=".csv"
          multiple={false}
          on.files={for file in value { sheets.import_readings_sheet(file) }}
        >
          "Import readings"
        </FileButton>
      </Group>
      <Group
        title="Backup"
        hint="The board is saved only in this browser. A backup has all of it, with the readings, the plan and the rules."
      >
        <button on.click={files.save_backup()}>"Save a backup"</button>
        <FileButton
          accept=".json"
          multiple={false}
          on.files={for file in value { files.open_backup(file) }}
        >
          "Open a backup"
        </FileButton>
      </Group>
      if not @replaced.is_empty() {
        <Group
          title="Unreadable board"
          hint="A board that was saved in this browser couldn't be read. Its text has been kept as it was."
        >
          for index, text in @replaced key index {
            <button on.click={files.save_unreadable(text)}>
              if @replaced.size == 1 {
                "Download the saved text"
              } else {
                "Download saved text {index + 1}"
              }
            </button>
          }
        </Group>
      }
      <Group title="Start over" hint="Either of these replaces the whole board.">
        <button on.click={files.start_empty()}>"Empty board"</button>
        <button on.click={files.load_example()}>"Example fleet"</button>
      </Group>
      <div class="row"><button class="end" on.click={screens.close()}>"Close"</button></div>
    </div>
  </dialog.Dialog>
}

view Group(title: Str, hint: Str, children: view()) {
  <section aria-label={title}>
    <h3>{title}</h3>
    <p class="muted">{hint}</p>
    <div class="row">children()</div>
  </section>
}
