// `unpack` prints or saves an archive's logs, or with `--only`, just one of them.
import io
import system
import ../archive
import ../input { Input }
import ../output { with_output }
import ../protection { check_output }
import ../restoring { with_new_folder }
import ../rounds
import ../unpacking { Unread, each_block, each_portion, with_crew }

// With no path, a folder's logs are printed with nothing between them.
pub fn all(input: Input, path: Path?) {
  var unread = Unread(input)
  if path is some(new) and unread.kind() is :folder { return restore(edit unread, input, new) }

  check_output(input.origin(), path)
  with_output(path, input.origin(), output => {
    if output is :draft(file, watch) { return rounds.unpack_to_file(unread.collect(), file, watch) }
    with_crew(
      edit unread,
      (edit reader) => output.write(add => match archive.kind_ahead(edit reader) {
        :folder => each_portion(edit reader, portion => add(portion.bytes))
        :single => each_block(edit reader, unpacked => add(unpacked.log))
      }),
    )
  })
}

// A new folder replaces nothing, so it needs no check against the input.
fn restore(edit unread: Unread, input: Input, path: Path) {
  with_new_folder(path, input.origin(), into => into.watch.during(() => {
    with_crew(edit unread, (edit reader) => {
      var writer = restoring.Writer(into)
      each_portion(edit reader, portion => writer.add(portion))
    })
  }))
}

pub data NoSuchLog { name: Text }

pub fn only(input: Input, name: [u8], path: Path?) {
  var unread = Unread(input)
  check_output(input.origin(), path)
  with_output(path, input.origin(), output => output.watching(() => {
    with_crew(edit unread, (edit reader) => {
      archive.expect_folder(edit reader)
      output.write(add => write_only(edit reader, name, add))
    })
  }))
}

fn write_only(edit reader: io.Reader, name: [u8], add: fn([u8]) fails io.Error) {
  var was_found = false
  each_portion(edit reader, portion => {
    is_wanted = portion.log.name == name
    was_found = was_found or is_wanted
    add(if is_wanted { portion.bytes } else { [] })  // Even adding nothing notices a signal.
  })

  if not was_found { fail NoSuchLog { name: system.decode_file_name(name) } }
}
