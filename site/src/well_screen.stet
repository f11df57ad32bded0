// One well.
import icons { Icon }
import ../../src/wells
import ./add_samples { AddSamplesDialog }
import ./funds { FundsMeter }
import ./layout { Shell }
import ./samples_table { SamplesTable }

view WellScreen(id: Text) at "/wells/{id}" in Shell {
  live well = await Server.wells.one(id)
  var is_adding = false

  <title>{@well.details.name}</title>
  <header>
    <hgroup>
      <h1>{@well.details.name}</h1>
      <p>"{@well.team} · {@well.samples.size.with_noun("sample", "samples")}"</p>
    </hgroup>
    <FundsMeter funds={@well.funds}/>
    if @well.is_own {
      <button on.click={@is_adding = true}><Icon name={icons.plus}/>"Add samples"</button>
    }
  </header>
  <SamplesTable well={@well}/>
  if @is_adding {
    <AddSamplesDialog well_id={id} unit={@well.unit} on.close={@is_adding = false}/>
  }
}
