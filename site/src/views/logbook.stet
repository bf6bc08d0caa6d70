// The screen for one yacht, between inspections.
import widgets/tabs
import ../app { Layout, NotFound }
import ../fleet
import ../rules/wording { full_date }
import ./entries { Entries }
import ./inventory { Inventory }
import ./particulars { EditYacht }
import ./prices { Prices }
import ./quay { next_step }
import ./upkeep { Upkeep }

table Section | label: Str {
  upkeep      | "Condition"
  entries     | "Log"
  inventory   | "Inventory"
  prices      | "Prices"
}

view Logbook(id: Text, edit section: Section = :upkeep) at "/yachts/{id}" in Layout {
  var is_editing = false

  if fleet.yachts.get(id) is some(yacht) {
    <title>"{yacht.name}'s logbook"</title>
    <header>
      <hgroup>
        <h1>{yacht.name}</h1>
        <p>
          if not yacht.model.is_empty() { "{yacht.model}. " }
          "Launched on {full_date(yacht.terms.launched)}."
        </p>
      </hgroup>
      <button on.click={@is_editing = true}>"Particulars"</button>
      <a class="button primary" href="/yachts/{id}/check">{next_step(yacht)}</a>
    </header>
    <tabs.Tabs
      id="sections"
      aria-label="Logbook"
      items={Section.all}
      selected={@section}
      on.select={@section = value}
    >
      view label(tab) { {tab.label} }
    </tabs.Tabs>
    if yacht.is_on_charter() and @section != :entries {
      <p class="alert">
        "She's on charter, so her log, inventory and prices are locked until her return is signed."
      </p>
    }
    <tabs.Panel id="sections">
      match @section {
        :upkeep => <Upkeep id={id} yacht={yacht}/>
        :entries => <Entries id={id} yacht={yacht}/>
        :inventory => <Inventory id={id} yacht={yacht}/>
        :prices => <Prices id={id} yacht={yacht}/>
      }
    </tabs.Panel>
    if @is_editing {
      <EditYacht id={id} yacht={yacht} on.close={@is_editing = false}/>
    }
  } else {
    <NotFound what="yacht"/>
  }
}
