// Where an author enters a document and names its reviewers.
import router
import unicode
import widgets/combobox
import ../../share/wording { split_paragraphs }
import ../../src/documents
import ./layout { Field, Shell }
import ./reviewer_picker { ReviewerPicker }

view NewDocumentScreen() at "/new" in Shell {
  var text = ""
  var reviewers: List<combobox.Option> = []
  var not_entered = ""
  live is_draft = @reviewers.is_empty() and unicode.trim(@not_entered).is_empty()
  live paragraph_count = split_paragraphs(@text).size

  <title>"New document"</title>
  <form
    class="card new-document"
    key={1}
    on.submit={
      id = await Server.documents.create(form)
      router.push("/documents/{id}")
    }
  >
    <h1>"New document"</h1>
    <Field label="Title" name="title" required autofocus autocomplete="off"/>
    <div>
      <label>
        "Text" <textarea class="wording" name="text" required on.input={@text = value}></textarea>
      </label>
      <p class="hint row">
        "Leave a blank line between paragraphs. Each one is approved by itself."
        <output class="end">{@paragraph_count.with_noun("paragraph", "paragraphs")}</output>
      </p>
    </div>
    <div>
      <ReviewerPicker label="Reviewers" chosen={edit @reviewers} on.search={@not_entered = value}/>
      <p class="hint">
        "Send them its link afterward. They don't need an account yet. With no reviewers, it stays your private draft."
      </p>
    </div>
    <footer>
      <button type="button" on.click={router.push("/")}>"Cancel"</button>
      <button class="primary">
        if @is_draft { "Save draft" } else { "Start review" }
      </button>
    </footer>
  </form>
}
