import test_tabs { BrowserTab, role, wait }
import ./visitor {
  canvas, chosen_tool, draw_hut, draw_roof, find_the_rest, is_white_ice, messages, open_afloat,
  open_page, reopen, stages,
}

with test_tabs

fn has_forces_on(tab: BrowserTab) -> Bool {
  tab.attribute(role(:button, "Show the forces"), "aria-pressed") == "true"
}

test "the drawing tool outlasts a float, but no tool outlasts a reload, and nor do the forces" {
  set_time_limit(3m)
  tab = open_page()
  for label in ["Castle", "Move"] { tab.click(label) }
  find_the_rest(tab)
  expect chosen_tool(tab) == "Push"
  tab.click("Change the drawing")
  expect chosen_tool(tab) == "Move"
  find_the_rest(tab)
  for label in ["Melt", "Show the forces"] { tab.click(label) }
  expect has_forces_on(tab)
  reopen(tab)
  expect chosen_tool(tab) == "Push" and not has_forces_on(tab)
  tab.click("Change the drawing")
  expect chosen_tool(tab) == "Pen"
}

test "holding W turns the forces on, and they stay on" {
  set_time_limit(3m)
  tab = open_afloat("Castle")
  tab.key_down("w")
  for _ in 0..5 {
    tab.key_repeat("w")
    expect has_forces_on(tab)
  }

  tab.key_up("w")
  tab.press("w")
  expect not has_forces_on(tab)
}

test "holding S saves one stage, and says so once" {
  set_time_limit(3m)
  tab = open_afloat("Castle")
  tab.key_down("s")
  for _ in 0..12 {
    wait(50ms)
    tab.key_repeat("s")
  }

  tab.key_up("s")
  expect stages(tab) == ["Stage 1 100% left"] and messages(tab) == ["Saved as stage 1."]
}

test "the keys for Undo and Redo repeat while they're held, and so do the arrows" {
  tab = open_page()
  draw_hut(tab)
  draw_roof(tab)
  tab.key_down("ctrl")
  hold(tab, "z", repeats: 1)
  expect tab.is_disabled("Undo") and tab.is_disabled("Find the rest")
  tab.key_down("shift")
  hold(tab, "z", repeats: 1)
  expect tab.is_disabled("Redo") and is_white_ice(tab, 640.0, 380.0)
  tab.key_up("shift")
  tab.key_up("ctrl")

  // Ten steps make a level line from 200 to 360.
  tab.point_at(canvas(), 200.0, 300.0)
  tab.focus(canvas())
  tab.key_down("space")
  hold(tab, "right", repeats: 9)
  tab.key_up("space")
  wait(400ms)
  expect is_white_ice(tab, 355.0, 450.0) and not is_white_ice(tab, 375.0, 450.0)
}

fn hold(tab: BrowserTab, key: Str, repeats: Int) {
  tab.key_down(key)
  for _ in 0..repeats {
    wait(200ms)
    tab.key_repeat(key)
  }

  tab.key_up(key)
  wait(400ms)
}

// A berg is afloat, with steps both to undo and to redo, unless the command is for a drawing.
fn ready_for(command: Command) -> BrowserTab {
  tab = open_page()
  tab.resize(480, 480)
  tab.click(if command == :lower { "Flamingo" } else { "Whale" })
  if command is :find | :pen | :move | :rub_out { return tab }
  find_the_rest(tab)
  for label in ["Change the drawing", "New drawing", "Undo", "Undo"] { tab.click(label) }
  tab
}

// Whatever the press began has time to finish before the key repeats.
fn acts_again(tab: BrowserTab, keys: Str) -> Bool {
  chord = keys.replace("mod", "ctrl").split('+').list()
  tab.set_frame_rate(4)
  for key in chord { tab.key_down(key) }
  wait(7s)
  before = on_show(tab)
  tab.key_repeat(chord[chord.size - 1])
  wait(100ms)
  for key in chord.reversed() { tab.key_up(key) }
  on_show(tab) != before
}

// Any key hides a tooltip, so those are left out.
fn on_show(tab: BrowserTab) -> List<Text> {
  tips = tab.texts(role(:tooltip))
  tab.screen().lines().map(line => "{line}").filter(line => not tips.has(line))
}

test "of all the shortcuts, only Undo and Redo act again when their key repeats" {
  set_time_limit(3m)
  command = Command.all[each(0..Command.all.size)]
  expect acts_again(ready_for(command), command.keys) == (command is :undo | :redo)
}

test "Enter that's held on a button presses it once" {
  tab = open_page()
  tab.focus("Whale")
  hold(tab, "enter", repeats: 2)
  tab.click("Undo")
  expect tab.is_disabled("Undo") and tab.is_disabled("Find the rest")
}
