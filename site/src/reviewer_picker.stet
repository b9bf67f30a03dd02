// A field for reviewers' addresses, which suggests the people from the user's other documents.
import text_search
import widgets/combobox
import ../../src/reviewers

// `on.search` is given what's typed there and not yet entered. Leaving the field enters it.
pub view ReviewerPicker(
  label: Str,
  edit chosen: List<combobox.Option>,
  already_named: [Text] = [],
  on.search: Text,
) {
  var search = ""
  live colleagues = Server.reviewers.colleagues()
  live options = @colleagues.map(people => {
    people
      .filter(it => not already_named.has(it.address))
      .map(it => combobox.Option {
        value: it.address,
        label: if it.name == it.address { it.address } else { "{it.name} ({it.address})" },
      })
      .filter(it => matches(it, @search))
  })

  <div class="stack picker">
    <label for="reviewers">{label}</label>
    <combobox.MultiSelect
      id="reviewers"
      name="reviewers"
      placeholder="Email addresses"
      allows_custom={true}
      no_options=""
      chosen={@chosen}
      options={@options}
      on.search={
        @search = value
        on.search(value)
      }
      on.change={@chosen = value}
    />
  </div>
}

// Enter picks the first suggestion. So once a whole address has been typed, no other is offered, or
// a document that's meant for ann@example.com could go to joann@example.com.
fn matches(option: combobox.Option, search: Str) -> Bool {
  if looks_whole(search.trim()) { return option.value == search.trim().lower_ascii() }
  text_search.contains(option.label, search)
}

fn looks_whole(typed: Str) -> Bool {
  (name, some(domain)) = typed.cut('@') else return false
  not name.is_empty() and not name.has(' ') and domain.has('.') and not domain.ends_with(".")
}

expect looks_whole(each("bo@example.co", "zoë@bücher.example"))
expect not looks_whole(each("bo", "bo@example", "bo@example.", "@example.com"))
