// Each way in which a person can change the board, for tests that have to hold of them all.
import test_tabs { BrowserTab, css }
import ../rules/sample_sheets { tire_sheet }
import ./driving { correct, go_to, move, open_editor, tire }

pub type Edit =
  | move
  | suggest
  | clear_plan
  | sign_off
  | sign_off_all
  | add_tire
  | edit_tire
  | correct_serial
  | drop_former_serial
  | delete_tire
  | add_truck
  | edit_truck
  | delete_truck
  | inspect
  | add_reading
  | delete_reading
  | set_rules
  | import_sheet
  | import_readings
  | empty_board
  | undo
  | redo

// Plans a move on the example, and then takes every step of the edit but its last.
pub fn begin(tab: BrowserTab, kind: Edit) {
  move(tab, "K7G2603", 1, 1)
  match kind {
    :move => tab.click(tire("K6C1730"))
    :sign_off | :sign_off_all => go_to(tab, "Job card")
    :add_tire => {
      tab.click("Add tire")
      tab.type("Serial number", "N1")
      tab.type("Diameter (mm)", "3500")
      tab.type("Tread depth (mm)", "70")
    }
    :edit_tire => {
      open_editor(tab, "K6C1730")
      tab.click("Add a bead repair")
      tab.type("Diameter (mm)", "3910")
    }
    :correct_serial => {
      open_editor(tab, "K6C1730")
      tab.type("Serial number", "K6C1780")
    }
    :drop_former_serial => {
      correct(tab, "K7C2290", "K7C2920")
      tab.click(tire("K7C2920"))
    }
    :delete_tire => {
      open_editor(tab, "K6C1730")
      tab.click("Delete tire")
    }
    :add_truck | :edit_truck => {
      tab.click(if kind == :add_truck { "Add truck" } else { "Edit HT-104" })
      tab.type("Name or fleet number", "HT-300")
      tab.type("Hours worked a day", "10")
    }
    :delete_truck => for target in ["Edit HT-104", "Delete truck"] { tab.click(target) }
    :inspect => {
      tab.click("Inspect HT-101")
      tab.type("Tread of K6C1730", "40")
    }
    :add_reading | :delete_reading => {
      tab.click(tire("K6C1730"))
      tab.type("Tread (mm)", "45")
      if kind == :delete_reading {
        tab.type("Date", "2027-02-28")
        tab.click("Add reading")
      }
    }
    :set_rules => {
      tab.click("Site rules")
      tab.type(css("[name=rear_wear]"), "30")
    }
    :import_sheet => {
      tab.click("Files")
      tab.add_file("sheet", "text/csv", tire_sheet("K6C1730,59/80R63,Standard,3910,38,,,"))
    }
    :import_readings => {
      tab.click("Files")
      tab.add_file("sheet", "text/csv", "Serial,Date,Tread\nK6C1730,2027-03-01,40")
    }
    :empty_board => for target in ["Files", "Empty board"] { tab.click(target) }
    :redo => tab.click("Undo")
    :suggest | :clear_plan | :undo => {}
  }
}

pub fn finish(tab: BrowserTab, kind: Edit) {
  match kind {
    :move => tab.click("Scrap")
    :suggest => tab.click("Suggest swaps")
    :clear_plan => tab.click("Clear plan")
    :sign_off => tab.click("Sign off step 1")
    :sign_off_all => tab.click("Sign off all")
    :add_tire | :edit_tire | :correct_serial | :add_truck | :edit_truck | :inspect | :set_rules =>
      tab.click("Save")
    :drop_former_serial => for button in ["Drop the former serial K7C2290", "Close"] {
      tab.click(button)
    }
    :add_reading => for button in ["Add reading", "Close"] { tab.click(button) }
    :delete_reading => for button in ["Delete the reading of Feb 28, 2027", "Close"] {
      tab.click(button)
    }
    :delete_tire | :delete_truck => tab.click("Delete")
    :import_sheet => tab.type(css("[aria-label=Spreadsheet] input[type=file]"), "sheet")
    :import_readings => tab.type(css("[aria-label=Readings] input[type=file]"), "sheet")
    :empty_board => tab.click("Replace")
    :undo => tab.click("Undo")
    :redo => tab.click("Redo")
  }
}
