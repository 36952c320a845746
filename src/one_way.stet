// Reads the one-way changes from the scenes' `makes`, `before` and `after` lines. The check on
// every run can't notice a change that was lost here, so it's proved that none is.
import unicode
import ./blocks { Block, Field, Mistake }
import ./film { Change, SceneId }

type Line = makes | before | after

// By the key of each one's name.
type Changes = Map<Text, Change>

// Whether this line of a scene has a name with this key, anywhere in its list.
spec fn lists(block: Block, line: Line, key: Text) -> Bool {
  block.optional(line.name) is some(field)
    and any name in field.items() { unicode.name_key(name) == key }
}

// Whether a scene is tied to a change in the way that this line asks.
spec fn is_tied_to(change: Change, line: Line, scene: SceneId) -> Bool {
  match line {
    :makes => change.made_by == scene
    :before => change.made_by == scene or change.before.has(scene)
    :after => change.after.has(scene)
  }
}

// Whichever scene makes a change, the scenes that name it are tied to that one.
pub spec fn has_every_change(scenes: [Block], changes: [Change]) -> Bool {
  every maker: SceneId {
    every key: Text {
      if scenes.get(Int(maker)) is some(making) and lists(making, :makes, key) {
        any change in changes {
          change.made_by == maker and every scene: SceneId {
            every line: Line {
              if scenes.get(Int(scene)) is some(block) and lists(block, line, key) {
                is_tied_to(change, line, scene)
              }
            }
          }
        }
      }
    }
  }
}

spec fn has_tie(changes: Changes, line: Line, key: Text, scene: SceneId) -> Bool {
  changes.get(key) is some(change) and is_tied_to(change, line, scene)
}

spec fn has_line(changes: Changes, line: Line, block: Block, scene: SceneId) -> Bool {
  every key: Text {
    if lists(block, line, key) { has_tie(changes, line, key, scene) }
  }
}

spec fn has_all_of(changes: Changes, earlier: Changes) -> Bool {
  every key: Text {
    every line: Line {
      every scene: SceneId {
        if has_tie(earlier, line, key, scene) { has_tie(changes, line, key, scene) }
      }
    }
  }
}

fn change_named(edit changes: Changes, name: Str, field: Field) -> edit Change fails Mistake {
  changes.get(unicode.name_key(name)) else fail field.mistake("no scene has \"makes: {name}\"")
}

// Ties a scene to the change that one of its lines names.
fn tie(edit changes: Changes, line: Line, name: Str, scene: SceneId, field: Field) {
  claim if succeeds { has_tie(changes, line, unicode.name_key(name), scene) }
  claim has_all_of(changes, old changes)

  match line {
    :makes => {
      key = unicode.name_key(name)
      if changes.has(key) { fail field.mistake("{name} can only happen once") }
      changes[key] = Change { name, made_by: scene }
    }
    :before => {
      edit change = change_named(edit changes, name, field)

      // The scene that wrecks a set may well say that it needs the set intact.
      if scene != change.made_by { change.before.push_unique(scene) }
    }
    :after => change_named(edit changes, name, field).after.push_unique(scene)
  }
}

fn read_line(edit changes: Changes, line: Line, block: Block, scene: SceneId) {
  claim if succeeds {
    has_line(changes, line, block, scene) and has_all_of(changes, old changes)
  }

  field = block.optional(line.name) else return
  names = field.items()
  for at, name in names {
    invariant every done in names[..at] { has_tie(changes, line, unicode.name_key(done), scene) }

    tie(edit changes, line, name, scene, field)
  }
}

pub fn read_changes(scenes: [Block]) -> List<Change> {
  claim if succeeds { has_every_change(scenes, result) }

  var changes = Changes()
  for index, block in scenes {
    invariant every done in 0..index { has_line(changes, :makes, scenes[done], SceneId(done)) }

    read_line(edit changes, :makes, block, SceneId(index))
  }

  for index, block in scenes {
    invariant every done in 0..scenes.size {
      has_line(changes, :makes, scenes[done], SceneId(done))
    }

    invariant every done in 0..index { has_line(changes, :before, scenes[done], SceneId(done)) }
    invariant every done in 0..index { has_line(changes, :after, scenes[done], SceneId(done)) }

    read_line(edit changes, :before, block, SceneId(index))
    read_line(edit changes, :after, block, SceneId(index))
  }

  changes.values()
}
