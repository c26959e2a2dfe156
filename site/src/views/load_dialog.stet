// Explains the file of records, takes one, and says why if it's refused.
import browser
import icons { Icon }
import uploads
import widgets/dialog
import ../loading { Failure }
import ../rules/checks { most_eggs }
import ../rules/example_file
import ../rules/fact { Fact }

pub view LoadDialog() {
  <dialog.Dialog class="load" aria-label="Your own records" on.close={loading.close()}>
    <article>
      <header>
        <h2>"Your own records"</h2>
        <button class="ghost icon" aria-label="Close" on.click={loading.close()}>
          <Icon name={icons.x}/>
        </button>
      </header>
      <p>
        "Save your spreadsheet as CSV, with a row of headings and then 1 to "
        "{most_eggs.with_commas()} eggs, one to a row. It stays in this browser."
      </p>
      <div class="row">
        <uploads.FileButton
          class="primary"
          accept=".csv,text/csv"
          multiple={false}
          on.files={for file in value { loading.load(file) }}
        >
          <Icon name={icons.upload}/>"Choose a CSV file"
        </uploads.FileButton>
        <button on.click={Files.download(File([example_file.file()], "example-records.csv"))}>
          <Icon name={icons.download}/>"Download an example"
        </button>
      </div>
      if loading.failure is some((file_name, reason)) {
        <Refused file_name={file_name} reason={reason}/>
      }
      <Format/>
    </article>
  </dialog.Dialog>
}

view Refused(file_name: Str, reason: Failure) {
  <div class="refused" role="alert">
    <b>"{file_name} wasn’t loaded, and nothing has changed."</b>
    match reason {
      :unreadable => <p>"It couldn’t be read as text. In your spreadsheet, save a copy as CSV."</p>
      :refused(refusal) => {
        <ul>
          for i, fault in refusal.faults key i {
            <li><b>"{fault.place()}:"</b>" {fault.problem}"</li>
          }
        </ul>
        if refusal.unlisted > 0 {
          <p>"And {refusal.unlisted.with_noun("more fault", "more faults")}."</p>
        }
      }
    }
  </div>
}

table remark(fact: Fact) -> Str {
  :egg          => ", used once"
  :outcome      => ", which means Incubating"
  :hen or :cock => ", the same throughout a pen"
  else          => ""
}

view Format() {
  <h3>"The columns, in any order"</h3>
  <dl>
    for fact in Fact.all {
      <dt>{fact.heading}</dt><dd>"{fact.rule}{remark(fact)}"</dd>
    }
    <dt>"Day 1 to Day 40"</dt>
    <dd>
      "any of these that you need: blank if not weighed, or whole grams from half of Day 0’s weight "
      "to all of it"
    </dd>
  </dl>
  <p class="note">
    "Other columns are ignored. So are blank rows, spaces around a cell, and capitals except in "
    "names. Between weighings, weight is taken to change in a straight line."
  </p>
}
