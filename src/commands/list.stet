// `list` prints the size and name of each log in a folder's archive.
import io
import ../archive
import ../input { Input }
import ../unpacking { Unread, each_portion, with_crew }

pub fn print(input: Input) {
  var unread = Unread(input)
  with_crew(edit unread, (edit reader) => {
    archive.expect_folder(edit reader)
    io.save_or_print(none, add => each_portion(edit reader, portion => {
      if portion.is_first() { add(portion.log.shown()) }
    }))
  })
}
