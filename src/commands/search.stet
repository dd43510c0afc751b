// `search` prints the lines of an archive's logs that hold some text.
import io
import ../archive
import ../hits { Wanted }
import ../input { Input }
import ../searching { Searcher }
import ../spool { Scratch }
import ../unpacking { Unread, each_block, each_portion, with_crew }

pub fn print(input: Input, text: Wanted) {
  // This can't wait until it's needed, since signals can't be put off once the crew has started.
  scratch = Scratch(io.temp_folder())
  var unread = Unread(input)
  with_crew(edit unread, (edit reader) => io.with_stdout(add => {
    var searcher = Searcher(text, scratch)
    match archive.kind_ahead(edit reader) {
      :folder => each_portion(edit reader, portion => {
        if portion.is_first() { searcher.name_log(portion.log.shown_name()) }
        searcher.add(portion.bytes, add)
        if portion.is_last() { searcher.end_log(add) }
      })
      :single => {
        each_block(edit reader, unpacked => searcher.add(unpacked.log, add))
        searcher.end_log(add)
      }
    }
  }))
}
