// A form's field for a well's ordered list of ages.
import calls
import editing { Draft }
import icons { Icon }
import extra/sortable { Sortable }
import widgets/menus { Menu, MenuItem }
import ../../src/state { Ages }
import ./age_lists { is_listed, standard_lists }
import ./ages { AgeChip }

// A form that has this field passes its `another_age` here, so that no typed age is dropped.
pub fn check_is_added(another_age: Str, listed: Ages) {
  if another_age.is_blank() or is_listed(another_age, listed) { return }
  fail calls.invalid("Press “Add age” to put that on the list, or clear it.", field: "another_age")
}

pub view AgesField(edit list: Draft<Ages>) {
  live names: List<Text> = @list.map(age => age.text())
  var typed = ""
  var problem = ""

  fn replace(chosen: List<Text>) {
    @list.clear()
    for name in chosen { @list.push(Draft.of(name)) }
  }

  fn move(moved: sortable.Move<Text>) {
    var reordered = copy @names
    moved.apply(edit reordered, name => name)
    replace(reordered)
  }

  fn add_typed() {
    name = Text(@typed.trim())
    @problem = problem_with(name, @names) else ""
    if not @problem.is_empty() { return }
    replace(@names + [name])
    @typed = ""
  }

  <fieldset class="stack ages" form-part={edit @list}>
    <legend>"Ages, youngest first"</legend>
    <small class="muted">
      "The lab assigns each sample to one of these. Drag them into order."
    </small>
    <Sortable
      items={@names}
      id={name => name}
      name={name => name}
      label="Ages"
      on.move={move(value)}
    >
      view row(name) {
        <AgeChip name={name} position={@names.find(name) else 0}/>
        <button
          type="button"
          class="ghost icon small end"
          aria-label="Remove {name}"
          on.click={replace(@names.filter(other => other != name))}
        >
          <Icon name={icons.x}/>
        </button>
      }
    </Sortable>
    <div class="row adding">
      <input
        aria-label="Another age"
        placeholder="Another age or zone"
        maxlength="60"
        name="another_age"
        value={edit @typed}
        on.keydown.enter={
          event.prevent_default()
          add_typed()
        }
      />
      <button type="button" on.click={add_typed()}>"Add age"</button>
      <Menu>
        view label() { "Add a standard list" }
        for standard in standard_lists {
          <MenuItem on.click={replace(standard.added_to(@names))}>{standard.title}</MenuItem>
        }
      </Menu>
    </div>
    if not @problem.is_empty() { <p class="danger" role="alert">{@problem}</p> }
  </fieldset>
}

fn problem_with(name: Str, listed: [Text]) -> Text? {
  if name.is_empty() { return "Type the age's name first." }
  if is_listed(name, listed) { return "That age is already on the list." }
  none
}
