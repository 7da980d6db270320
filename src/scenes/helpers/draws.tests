// Draws bundles at random, and what happens to them during a rough voyage.
import random { Rng }
import server/scenarios { remove_file, write_file }
import /src/world { Daily, Listing, World }
import ./aboard { files_below }
import ./harm { remove_tree, scribble_on }

// There are few of each, so that bundles often share files and editions replace each other.
pub const rough_names: List<Text> = ["times", "guide", "film", "quiz"]
const rough_paths: List<Text> = ["a", "b", "c", "d/e", "d/f"]
pub const rough_texts: List<Text> = ["", "g", "hh", "iii", "jjjj", "kkkkk", "lmnopq", "rstuvwxyz"]

fn pick(edit rng: Rng, texts: [Text]) -> Text { rng.choice(texts) else panic("there's a choice") }

// Makes from 1 to `most` picks, and leaves out the repeats.
pub fn pick_some(edit rng: Rng, texts: [Text], most: Int) -> List<Text> {
  Set.of(List.filled_by(1 + rng.below(most), _ => pick(edit rng, texts))).keys()
}

fn draw_listing(edit rng: Rng, name: Str, today: Int) -> Listing {
  until = today + rng.below(8)
  port_day = if rng.below(3) == 0 { some(today + rng.below(5)) } else { none }
  Listing {
    name,
    value: 1 + rng.below(9),
    paths: pick_some(edit rng, rough_paths, 3),
    from: min(today - 2 + rng.below(5), min(until, port_day else until)),
    until,
    port_day,
  }
}

pub fn draw_rough_world(edit rng: Rng, nightly: Int) -> World {
  var model = World { day: 3, nightly }
  model.listings = rough_names.map(name => draw_listing(edit rng, name, model.day))
  for path in rough_paths { model.ashore[path] = pick(edit rng, rough_texts) }
  model
}

// What can happen between two runs of a rough voyage.
pub type Event =
  | new_listing
  | withdrawal
  | new_allowance
  | new_contents
  | lost_ashore
  | moved_ashore
  | missed_night
  | damaged_on_show
  | lost_on_show
  | added_on_show
  | lost_shelf
  | damaged_in_store
  | lost_from_store

// Bundles and files have to be renewed more often than they're lost, or a voyage would soon be
// idle.
pub const rough_events: List<Event> =
  Event.all[..] + [Event.new_listing, :new_listing, :new_contents, :new_contents]

pub fn happen(event: Event, edit model: World, edit rng: Rng) {
  name = pick(edit rng, rough_names)
  path = pick(edit rng, rough_paths)
  match event {
    :new_listing | :withdrawal => {
      model.listings.retain(listing => listing.name != name)
      if event is :new_listing { model.listings.push(draw_listing(edit rng, name, model.day)) }
    }
    :new_allowance => model.exceptions[model.day + rng.below(3)] = rng.below(8)
    :new_contents => write_ashore(path, pick(edit rng, rough_texts), edit model)
    :lost_ashore => lose_ashore(path, edit model)
    :moved_ashore => move_ashore(path, edit model)
    :missed_night => model.day += 1
    :damaged_on_show => harm_one(edit rng, "library/", scribble_on)
    :lost_on_show => harm_one(edit rng, "library/", remove_tree)
    :added_on_show => if model.shown.has(name) { write_file("ship/library/{name}/note", "hello") }
    :lost_shelf => remove_tree("ship/library/{name}")
    :damaged_in_store => harm_one(edit rng, ".mirror/files/", scribble_on)
    :lost_from_store =>
      harm_one(edit rng, ".mirror/{pick(edit rng, ["files", "parts"])}/", remove_tree)
  }
}

// Harms one of the ship's files below a folder, if there are any.
fn harm_one(edit rng: Rng, folder: Str, harm: fn(Path)) {
  name = rng.choice(files_below(folder).keys()) else return
  vessel: Path = "ship"
  harm(vessel.inside("{folder}{name}") else panic("it's aboard"))
}

fn write_ashore(path: Str, text: Str, edit model: World) {
  write_file("shore/{path}", text)
  model.ashore[path] = text
  _ = model.changed.add(path)
}

fn lose_ashore(path: Str, edit model: World) {
  if model.ashore.swap_remove(path) is none { return }
  remove_file("shore/{path}")
  _ = model.changed.add(path)
}

// Moves a file, and changes its path in the catalog's bundles.
fn move_ashore(path: Str, edit model: World) {
  text = model.ashore.get(path) else return
  moved = "{path}-moved"
  write_ashore(moved, text, edit model)
  lose_ashore(path, edit model)
  for edit listing in model.listings {
    if listing.paths.find(path) is some(at) { listing.paths[at] = moved }
  }
}

// Now and then this lists a daily for the next few days, and brings an issue ashore or loses it.
pub fn publish(edit model: World, edit rng: Rng) {
  for name in ["sun", "post"] {
    listed = model.dailies.first_where(one => one.name == name and one.until >= model.day)
    if listed is none or rng.below(8) == 0 {
      from = model.day + rng.below(3)
      model.dailies.retain(one => one.name != name)
      model.dailies.push(Daily {
        name,
        value: 1 + rng.below(9),
        from,
        until: from + rng.below(3),
        expected: 1 + rng.below(4),
        undated: Set.of(List.filled_by(rng.below(3), _ => pick(edit rng, rough_paths))).keys(),
      })
    }
  }

  for one in copy model.dailies {
    path = one.dated_path(model.day + rng.below(3))
    if rng.below(3) == 0 { write_ashore(path, pick(edit rng, rough_texts), edit model) }
    if rng.below(8) == 0 { lose_ashore(path, edit model) }
  }
}
