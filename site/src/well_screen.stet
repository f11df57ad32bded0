// One well, with a tab for its boundaries and one for its samples.
import icons { Icon }
import widgets/menus { Menu, MenuLink }
import widgets/tabs
import ../../src/wells { ShownWell }
import ./add_samples { AddSamplesDialog }
import ./boundaries_panel { BoundariesPanel }
import ./depth_column { DepthColumn }
import ./funds { FundsMeter }
import ./layout { Shell }
import ./sample_parts { open_requests_text }
import ./samples_table { SamplesTable }

table Tab    | title: Str {
  boundaries | "Boundaries"
  samples    | "Samples"
}

view WellScreen(id: Text, edit tab: Tab = :boundaries) at "/wells/{id}" in Shell {
  live well = await Server.wells.one(id)
  var is_adding = false

  <title>{@well.details.name}</title>
  <header>
    <hgroup>
      <h1>{@well.details.name}</h1>
      <p class="summary">{summary(@well)}</p>
    </hgroup>
    <FundsMeter funds={@well.funds}/>
    <div class="row">
      if @well.is_own {
        <button class.primary={@well.samples.is_empty()} on.click={@is_adding = true}>
          <Icon name={icons.plus}/>"Add samples"
        </button>
      }
      <Menu class="icon" aria-label="More">
        view label() { <Icon name={icons.ellipsis}/> }
        <MenuLink href="/wells/{id}/edit">"Edit the name and ages"</MenuLink>
        <MenuLink href="/sheets/{id}/boundaries.csv" download="">
          "Download the boundaries (CSV)"
        </MenuLink>
        <MenuLink href="/sheets/{id}/samples.csv" download="">
          "Download the samples (CSV)"
        </MenuLink>
      </Menu>
    </div>
  </header>
  if @well.samples.is_empty() {
    <p class="empty">
      "Once the team has listed the depths of its samples, this shows which to examine first."
    </p>
  } else {
    <tabs.Tabs
      id="well"
      aria-label="Views"
      items={Tab.all}
      selected={@tab}
      on.select={@tab = value}
    >
      view label(choice) { {choice.title} }
    </tabs.Tabs>
    <tabs.Panel id="well">
      match @tab {
        :boundaries => <div class="overview">
          <BoundariesPanel well={@well}/><DepthColumn well={@well}/>
        </div>
        :samples => <SamplesTable well={@well}/>
      }
    </tabs.Panel>
  }
  if @is_adding {
    <AddSamplesDialog well_id={id} unit={@well.unit} on.close={@is_adding = false}/>
  }
}

fn summary(well: ShownWell) -> Text {
  (examined, at_lab) = (well.tally.examined, well.tally.at_lab)
  counts = "{well.team} · {well.samples.size.with_noun("sample", "samples")} · {examined} examined · {at_lab} at the lab"
  if well.tally.second_looks == 0 { return counts }
  "{counts} · {open_requests_text(well.tally.second_looks)}"
}
