// A field for reviewers' addresses, which suggests the people from the user's other documents.
import text_search
import widgets/combobox
import ../../src/reviewers

pub view ReviewerPicker(
  label: Str,
  edit chosen: List<combobox.Option>,
  already_named: [Text] = [],
) {
  var search = ""
  live colleagues = Server.reviewers.colleagues()
  live options = @colleagues.map(people => {
    people
      .filter(it => not already_named.has(it.address))
      .map(it => combobox.Option {
        value: it.address,
        label: if it.name == it.address { it.address } else { "{it.name} ({it.address})" },
      })
      .filter(it => text_search.contains(it.label, @search))
  })

  <div class="stack picker">
    <label for="reviewers">{label}</label>
    <combobox.MultiSelect
      id="reviewers"
      name="reviewers"
      placeholder="Email addresses"
      allows_custom={true}
      no_options=""
      chosen={@chosen}
      options={@options}
      on.search={@search = value}
      on.change={@chosen = value}
    />
  </div>
}
