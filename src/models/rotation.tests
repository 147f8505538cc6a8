// Compares the running server with a machine that rotates its log. The model knows which generation
// each file really is, and never compares contents. Every file begins and ends alike, so their
// samples always agree.
import server/scenarios { power_loss, start }
import ../scenes/helpers { LocalFile, connect_sender, read, resume, with_server, write }

with scenarios

type FileChange =
  | append
  | rename         // The live file is renamed, and a new one begins.
  | truncate       // It's emptied, and begins again.
  | copy_truncate  // It's copied, perhaps without its last row, and is emptied.
  | delete_oldest

// While the sender is away, some changes happen. Then it comes back and sends some or all of what's
// missing, starting `overlap` bytes before where it's told to.
data Absence { changes: FileChanges, has_crashed: Bool, sends_all: Bool, overlap: u8 }
type FileChanges = List<FileChange> where it.size <= 4
type Absences = List<Absence> where 1 <= it.size <= 6

data RotatedFile {
  text: Text,   // all that was ever written to it
  kept: Size?,  // how much of that the machine still has, once it's no longer live
  is_deleted: Bool = false,
  number: Int? = none,  // The rest is what the server has been told.
  name: Text = "",
  told: Size = 0,
  sent: Size = 0,
  was_told_end: Bool = false,
}

fn begin_file(edit machine: List<RotatedFile>) {
  machine.push(RotatedFile { text: "# {machine.size.zero_pad(3)} row;", kept: none })
}

fn apply_change(edit machine: List<RotatedFile>, change: FileChange) {
  edit live = machine[machine.size - 1]
  match change {
    :append => live.text.add("row;")
    :delete_oldest => if machine.find_where(file => not file.is_deleted) is some(oldest) {
      if oldest < machine.size - 1 { machine[oldest].is_deleted = true }
    }
    :rename => {
      live.kept = live.text.size
      begin_file(edit machine)
    }
    :truncate => {
      live.is_deleted = true
      begin_file(edit machine)
    }
    :copy_truncate => {
      // The copy may miss a row that the server already has.
      has_sent_a_row = live.sent == live.text.size and live.text.ends_with("row;row;")
      live.kept = live.text.size - if has_sent_a_row { 4 } else { 0 }
      begin_file(edit machine)
    }
  }
}

fn come_back(edit machine: List<RotatedFile>, absence: Absence) {
  present = List.filled_by(machine.size, i => i).filter(i => not machine[i].is_deleted)
  var files = List<LocalFile>(), expected = "RESUME {present.size}\n"
  for position, index in present {
    next_number = machine.count(each => each.number is not none) + 1
    edit file = machine[index]
    name = "app.{present.size - 1 - position}"
    text = copy file.text[..file.kept else file.text.size]
    finding = if file.number is none {
      "new"
    } else if file.name == name {
      "same"
    } else {
      "renamed"
    }

    number = file.number else next_number
    expected.add("{number} {min(file.sent, text.size)} {finding}\n")
    files.push(LocalFile { name, text, is_closed: file.kept is not none })
    file.number = number
    file.name = name
    file.was_told_end = file.kept is not none and text.size >= file.told
    file.told = max(file.told, text.size)
  }

  expect resume("web", files) == expected
  for position, index in present {
    edit file = machine[index]
    text = files[position].text
    end = if absence.sends_all { text.size } else { text.size - 2 }
    if end <= file.sent { continue }
    start = max(file.sent - absence.overlap, 0)
    expect write("web", file.number else panic("it has a number"), text[..end], start) == "OK {end}"
    file.sent = end
  }
}

fn expected_log(machine: [RotatedFile]) -> Text {
  var log = ""
  for file in machine {
    number = file.number else continue
    is_cut = file.is_deleted or (file.kept is some(size) and size < file.told)
    progress = if file.was_told_end and file.sent == file.told {
      "complete"
    } else if is_cut {
      "cut"
    } else if file.was_told_end {
      "arriving"
    } else {
      "growing"
    }

    log.add("GENERATION {number} {progress} {file.sent} {file.told} {file.name}\n")
    log.add("DATA 0 {file.sent}\n{file.text[..file.sent]}")
    if is_cut and file.sent < file.told { log.add("GAP {file.sent} {file.told}\n") }
    if is_cut and not file.was_told_end { log.add("GAP {file.told} ?\n") }
  }

  log + "END\n"
}

test "a reader sees what really happened on the machine" (absences: Absences) {
  set_time_limit(120s)
  with_server(() => {
    var machine = List<RotatedFile>()
    begin_file(edit machine)
    for absence in absences {
      for change in absence.changes { apply_change(edit machine, change) }
      if absence.has_crashed {
        power_loss()
        start([])
      }

      connect_sender("web")
      come_back(edit machine, absence)
      scenarios.close("web")
      expect read("READ web app") == expected_log(machine)
    }
  })
}
