// Crashes, a full disk and requests that are cut off.
import server/scenarios { power_loss, start }
import ./helpers {
  catch_up, closed, connect_sender, lines, open, read, resume, send, store_first, three_files,
  with_quotas, with_sender, write, write_request,
}

with scenarios

// This runs many times, each with a different fault inside `simulate`: a crash, a power loss, a
// full disk or a failed sync, at each write and sync in turn.
test "whatever fails in a rotation, confirmed bytes are kept and a retry ends with exact copies" {
  with_sender(() => {
    store_first(open("app", "one"))
    files = [closed("app.1", "one!"), open("app", "two")]
    confirmed = simulate(() => {
      if not resume("web", files).starts_with("RESUME") { return 3 }
      if write("web", 1, "one!", start: 2) == "OK 4" { 4 } else { 3 }
    })

    expect read("READ web app 1 {confirmed}").starts_with("GENERATION 1 ")
    connect_sender("back")

    // The lost connection's description may still have been on its way to the disk.
    var reply = resume("back", files)
    if reply == "ERR stale\n" { reply = resume("back", files) }
    expect reply.starts_with("RESUME 2\n1 ")
    expect write("back", 1, "one!", start: 2) == "OK 4" and write("back", 2, "two") == "OK 3"

    power_loss()
    start([])
    expect read("READ web app")
      == "GENERATION 1 complete 4 4 app.1\nDATA 0 4\none!GENERATION 2 growing 3 3 app\nDATA 0 3\ntwoEND\n"
  })
}

test "whatever fails, a write and its drops both happen, or neither does" {
  with_quotas("web:12:9", () => {
    _ = catch_up(three_files())
    neither = read("READ web app\nUSAGE web")
    both = lines([
      "GENERATION 1 dropped 0 4 a.2\nGAP 0 4",
      "GENERATION 2 dropped 0 4 a.1\nGAP 0 4",
      "GENERATION 3 growing 10 10 a\nDATA 0 10\nwed\nthurs\nEND",
      "BYTES 10 12\nGENERATIONS 3 9\nEND",
    ])

    reply = simulate(() => write("web", 3, "wed\nthurs\n", start: 4))
    power_loss()
    start([])
    found = read("READ web app\nUSAGE web")
    expect found == both or (found == neither and reply != "OK 10")
  })
}

test "a write is refused while the disk is full, and works afterward" {
  with_sender(() => {
    store_first(open("app", "one"))
    scenarios.set_disk_fault(:full)
    expect write("web", 1, "one two", start: 3) == "ERR full"
    expect read("READ web app") == "GENERATION 1 growing 3 3 app\nDATA 0 3\noneEND\n"

    scenarios.set_disk_fault(:ok)
    expect write("web", 1, "one two", start: 3) == "OK 7"
  })
}

test "a write that's cut off stores nothing" {
  with_sender(() => {
    store_first(open("app", "one"))
    expect send("web", write_request(1, "one two", start: 3).trim_suffix("wo")) == ""
    scenarios.close("web")
    expect read("LIST web app") == "GENERATION 1 growing 3 3 app\nEND\n"
  })
}
