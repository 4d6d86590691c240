// A plain model of releases, uploads, marks, kits and keys. Drawn actions are taken on both it and
// the server, and the two are compared after each. It shares no code with the server.
import server/scenarios { Reply, day, kill, start, wait }
import ../main { with_server }
import ../samples { Sample, file, has_path }
import ../scenes/helpers {
  Damage, TestRelease, damage_copies, download, is_refusal, release_at, remove_kit, settings_in,
  show, signed_in, sketch_of, staff, support, under_key,
}
import ./folders { Contents, Folder, Mark, files_in, model_paths }

with scenarios

// These names begin alike, so that a slip in a prefix mixes them up.
const slots: List<TestRelease> = [
  release_at("1", "app"),
  release_at("1.0", "app"),
  release_at("1", "app1"),
]

type Slot = Int where 0 <= it < 3
type KeyNumber = Int where 0 <= it < 2
type KitNumber = Int where 0 <= it < 4
type Person = sam | sue | rita  // Only Sam asks for kits.
type PathNumber = Int where 0 <= it < 4

type Action =
  | publish(Slot, Folder, Mark?)
  | list_only(Slot, Folder)
  | add_marks(Slot, Mark, Mark?)
  | remove(Slot)
  | submit(Slot, Folder, KeyNumber?)
  | repeat(KeyNumber)
  | remove_kit(KitNumber, Person)
  | upload(Slot, PathNumber, is_right: Bool, has_key: Bool)
  | damage(Contents, Damage)
  | wait_four_days
  | crash

type Actions = List<Action> where it.size <= 12

data ModelRelease {
  files: List<Sample>,
  settings: List<Text>,
  is_sound: Map<Text, Bool> = Map(),  // for each path that's been uploaded
}

data ModelKit {
  slot: Slot,
  reply: Reply,
  files: List<Sample>,
  age_in_days: Int = 0,
  is_gone: Bool = false,
}

fn ModelKit.exists(self) -> Bool { not @is_gone and @age_in_days < 7 }

// The sketch that an idempotency key was first used for, and the position of its kit.
data ModelKey { slot: Slot, installed: List<Sample>, first_kit: Int, is_used_today: Bool = true }

data Model {
  releases: Map<Int, ModelRelease> = Map(),
  kits: List<ModelKit> = [],
  keys: Map<Int, ModelKey> = Map(),
}

fn Model.create(edit self, slot: Slot, files: List<Sample>, mark: Mark?, is_uploaded: Bool) {
  marks: List<Text> = if mark is some(given) { [given.mark] } else { [] }
  settings = files
    .map(sample => copy sample.path)
    .filter(path => mark is some(given) and given.covered.has(path))
  status = slots[slot].list(files, marks).status()
  is_bad = files.is_empty() or (mark is not none and settings.is_empty())
  expect status == if is_bad { 400 } else if @releases.has(slot) { 409 } else { 201 }
  if status != 201 { return }

  @releases[slot] = ModelRelease { files, settings }
  for sample in files[if is_uploaded { 0 } else { 1 }..] {
    @upload(slot, sample.path, true, has_key: true)
  }
}

// A key is the same each time that a file is sent, as it would be from a release script.
fn Model.upload(edit self, slot: Slot, path: Str, is_right: Bool, has_key: Bool) {
  listed = @releases.get(slot)?.files.first_where(sample => sample.path == path)
  contents = if is_right and listed is some(sample) { copy sample.contents } else { "wrong" }
  client = if has_key { under_key("{slot}/{path}", staff()) } else { staff() }
  status = slots[slot].upload(file(path, contents), client).status()
  expect status == if listed is none { 404 } else if is_right { 204 } else { 422 }
  if status == 204 and edit @releases.get(slot) is some(release) { release.is_sound[path] = true }
}

fn Model.add_marks(edit self, slot: Slot, marks: [Mark]) {
  status = slots[slot].add_marks(marks.map(it => copy it.mark)).status()
  edit release = @releases.get(slot) else {
    expect status == 404
    return
  }

  are_used = marks.all(mark => mark.covered.any(path => has_path(release.files, path)))
  expect status == if are_used { 204 } else { 400 }
  if not are_used { return }

  release.settings = release.files
    .map(sample => copy sample.path)
    .filter(path => release.settings.has(path) or marks.any(mark => mark.covered.has(path)))
  for edit kit in @kits {
    if kit.slot == slot and kit.files.any(it => release.settings.has(it.path)) {
      kit.is_gone = true
    }
  }
}

fn Model.damage(edit self, contents: Str, damage: Damage) {
  damage_copies(contents, damage)
  for _, edit release in @releases {
    for sample in release.files {
      if sample.contents == contents and release.is_sound.has(sample.path) {
        release.is_sound[sample.path] = false
      }
    }
  }
}

fn Model.submit(edit self, slot: Slot, installed: [Sample], key: KeyNumber?) {
  client = key.map(number => under_key("{number}")) else support()
  reply = slots[slot].submit(sketch_of(installed, 64), client)
  release = @releases.get(slot) else {
    expect reply.status() == 404
    return
  }

  if release.is_sound.size < release.files.size {
    expect is_refusal(reply, 409, "release_incomplete")
    return
  }

  if key is some(number) and @is_answered_by_key(number, slot, installed, reply) { return }
  expect reply.status() == 201 and @kits.all(kit => kit.reply.text_at("id") != reply.text_at("id"))

  wrong = release.files.filter(sample => not installed.has(sample))
  files = wrong.filter(sample => not release.settings.has(sample.path))
  for at, sample in files {
    is_there = installed.any(other => other.path == sample.path)
    expect reply.text_at("files.{at}.fault") == if is_there { "altered" } else { "missing" }
    expect reply.text_at("files.{at}.sha256") == sample.entry().sha256
  }

  extras = installed.count(sample => release.files.all(other => other.path != sample.path))
  expect reply.int_at("extra_path_ids.size") == extras
  expect reply.int_at("settings_left_out.size") == wrong.size - files.size
  @kits.push(ModelKit { slot, reply, files })
}

// Checks the reply if the key's earlier use decides it. Otherwise the sketch has to get a new kit.
fn Model.is_answered_by_key(
  edit self,
  number: KeyNumber,
  slot: Slot,
  installed: [Sample],
  reply: Reply,
) -> Bool {
  @keys.retain((_, key) => key.is_used_today or @kits[key.first_kit].exists())
  edit key = @keys.get(number) else {
    @keys[number] = ModelKey { slot, installed, first_kit: @kits.size }
    return false
  }

  if key.slot != slot or key.installed != installed {
    expect is_refusal(reply, 409, "key_reused")
    return true
  }

  key.is_used_today = true
  first = @kits[key.first_kit]
  if first.exists() {
    expect reply.status() == 201 and reply.body == first.reply.body
  }

  first.exists()
}

fn Model.perform(edit self, action: Action) {
  match action {
    :publish(slot, folder, mark) => @create(slot, files_in(folder), mark, true)
    :list_only(slot, folder) => @create(slot, files_in(folder), none, false)
    :add_marks(slot, first, second) => @add_marks(slot, [first, second else first])
    :submit(slot, folder, key) => @submit(slot, files_in(folder), key)
    :repeat(number) => if @keys.get(number) is some(key) {
      @submit(key.slot, key.installed, number)
    }
    :remove_kit(number, person) => {
      edit kit = @kits[number % @kits.size]
      status = remove_kit(kit.reply, signed_in(person.name)).status()
      expect status == if not kit.exists() { 404 } else if person is :sam { 204 } else { 403 }
      if status == 204 { kit.is_gone = true }
    }
    :upload(slot, number, is_right, has_key) =>
      @upload(slot, model_paths[number], is_right, has_key)
    :damage(contents, damage) => @damage(contents.name, damage)
    :remove(slot) => {
      existed = @releases.swap_remove(slot) is not none
      expect slots[slot].remove().status() == if existed { 204 } else { 404 }
      for edit kit in @kits {
        if kit.slot == slot { kit.is_gone = true }
      }
    }
    :wait_four_days => {
      wait(4 * day)
      for edit kit in @kits { kit.age_in_days += 4 }
      for _, edit key in @keys { key.is_used_today = false }
    }
    :crash => {
      kill()
      start([])
    }
  }
}

fn Model.check_files(self) {
  for slot, release in @releases {
    page = slots[slot].list_files()
    expect page.int_at("files.size") == release.files.size and settings_in(page) == release.settings
    for at, sample in release.files {
      expect page.text_at("files.{at}.path") == sample.path
      expect page.text_at("files.{at}.sha256") == sample.entry().sha256
      expect page.json_at("files.{at}.is_uploaded") == "{release.is_sound.has(sample.path)}"
    }
  }
}

fn Model.check_kits(self) {
  for kit in @kits {
    shown = show(kit.reply)
    if not kit.exists() {
      expect shown.status() == 404
      continue
    }

    expect shown.body == kit.reply.body and shown.int_at("files.size") == kit.files.size
    for number, sample in kit.files {
      expect shown.text_at("files.{number}.path") == sample.path
      reply = download(shown, number)
      if @releases.get(kit.slot)?.is_sound.get(sample.path) == some(true) {
        expect reply.status() == 200 and reply.body == sample.contents
      } else {
        expect reply.status() == 503
      }
    }
  }
}

fn compare_with_model(actions: [Action]) {
  // Two releases begin with a kit, so that the actions have something to disturb.
  var opening = List<Action>()
  for slot, mark in [Mark.folder, :config] {
    opening.push(:publish(slot, [:first, :second, :first, :second], mark))
    opening.push(:submit(slot, [:absent, :first, :absent, :second], slot))
  }

  with_server(() => {
    var model = Model {}
    for action in opening { model.perform(action) }
    for action in actions {
      model.perform(action)
      model.check_files()
      model.check_kits()
    }
  })
}

test "the server agrees with a plain model of releases and kits" (actions: Actions) {
  compare_with_model(actions)
}

// Drawn actions seldom damage a kit's file and then upload that same one.
test "it agrees after a damaged file is sent again, whatever came before and between" (
  before: Actions,
  damage: Damage,
  between: Action,
  has_key: Bool,
) {
  mending: List<Action> = [:damage(:first, damage), between, :upload(0, 0, true, has_key), :crash]
  compare_with_model(before + mending)
}

// Nor do they often repeat a sketch while its release can give a kit.
test "it agrees when a sketch is repeated after each action" (actions: Actions) {
  compare_with_model(actions.flat_map(action => [action, :repeat(0), :repeat(1)]))
}

test "it agrees when a sketch is repeated after its release is replaced" (
  before: Action,
  folder: Folder,
  between: Action,
) {
  replacing: List<Action> = [before, :remove(0), :publish(0, folder, none)]
  compare_with_model(replacing + [:repeat(0), between, :repeat(0)])
}
