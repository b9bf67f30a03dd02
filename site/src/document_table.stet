// All of a person's documents, to search and sort.
import fields
import extra/data_table
import ../../src/home { Summary }
import ./approval_words
import ./labels { StageBadge, stage_label }

data DocumentRow { title: Text, author: Text, status: Text, summary: Summary }

DocumentRow is fields.Fields

pub view DocumentTable(summaries: [Summary]) {
  live rows = summaries.map(it => DocumentRow {
    title: it.title,
    author: if it.is_author { "You" } else { it.author },
    status: stage_label(it.stage),
    summary: it,
  })

  live columns = [
    data_table.column("title", "Title", cell_class: "wrap"),
    data_table.column("author", "Author"),
    data_table.column("status", "Status", filter: true),
    data_table.column("progress", "Approved by everyone", has_data: false),
  ]
  live table = data_table.table(@rows, it => it.summary.id, @columns)

  <div class="row">
    <data_table.Search table={@table}/>
    <data_table.Filter table={@table} field="status"/>
  </div>
  <data_table.Table table={@table} label="Documents">
    view cell(row, field) {
      match field {
        "title" => <a class="row-link" href="/documents/{row.summary.id}">{row.title}</a>
        "status" => <StageBadge stage={row.summary.stage}/>
        "progress" => "{progress(row.summary)}"
        else => "{@table.cell_text(row, field)}"
      }
    }
  </data_table.Table>
  if @table.page_count > 1 { <data_table.Footer table={@table}/> }
}

fn progress(summary: Summary) -> Text {
  total = summary.paragraph_count.with_noun("paragraph", "paragraphs")
  "{summary.settled_count} of {total}{approval_words.for_desk(summary).after_count_in_table}"
}
