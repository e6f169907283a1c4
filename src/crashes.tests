// Runs the real main on a simulated machine that can be killed or lose power.
import tasks
import server/scenarios { read_file, start_command }
import ./item { Item }
import ./main
import ./samples { ids, shop_with_promises }
import ./store

test "whatever fails, the file is whole and has each change that was shown" with scenarios {
  original = store.encode(shop_with_promises())
  scenarios.run(main.main, autostart: false, files: [("backlog.json", original[..])], () => {
    drawn = simulate(() => {
      process = start_command("backlog.json --today 2027-01-04", has_terminal: true)

      // Each x finishes the top item.
      for keys in ["2x", "x", "q"] {
        process.type_text(keys)
        _ = tasks.sleep(1s)
      }

      _ = process.wait_for_exit(1m)
      Text(process.terminal_output())
    })

    saved = store.decode(read_file("backlog.json") else panic("the file is gone"))
    expect saved.items.map(item => Item { ..item, finished_on: none }) == shop_with_promises().items

    finished = ids(saved.items.filter(item => item.finished_on is not none))
    expect finished == [] or finished == [1] or finished == [1, 2]
    for id in [1, 2] {
      if drawn.contains("Finished #{id}") { expect finished.has(id) }
    }
  })
}
