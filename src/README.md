# A guide to the code

A log is cut into blocks, and up to eight are packed at once. A folder's logs are joined in the
order of their names and packed as one log would be, after a block that lists them. If the list is
longer than a block, they go in several batches.

Within a block, similar lines are clustered into *templates*, and the parts that vary are their
*slots*. The bulk method codes a column of slots at a time. The adaptive method goes a value at a
time, which is much slower but needs no tables. choice.stet says which one a block gets, and when
both are tried.

| Files | Job |
|-|-|
| main, commands/ | Read the command line, and carry out each command |
| input, origin | Open the input, and say where its bytes come from |
| logs, snapshot | Read each kind of log for `pack`, and refuse one that has been rewritten |
| inventory, descent | Find the logs below a folder, and reach them at any depth |
| protection, identity | Keep every output and message off the input |
| output, modes, interruption | Save the output with its mode, or remove it at a signal |
| restoring, stage | Write a new folder in a hidden one, and move it into place |
| source, crew | Cut the log into blocks, and spread them over the cores |
| unpacking, rounds | Unpack the blocks in order, for any command or straight into a file |
| archive, frame, checksum, versions, damage | Define the archive's format and its checksums |
| listing, splitting | Write and check the list of logs, and split the blocks into logs again |
| block, choice | Pack and unpack one block, and choose its method |
| tokens, templates, fields | Split lines into tokens, cluster similar lines, and group their slots |
| formats, proofs/formats | Read and write numbers and timestamps, exactly or not at all |
| bulk/sorting | Guess each line's template from a hash, so that few lines have to be split |
| bulk/matching, digits, names | Read one slot of many lines at once, into a table or a dictionary |
| bulk/table, rendering | Hold those columns, and rebuild the log from them |
| bulk/layout, codings, order | Turn the table into streams, with differences for timestamps and counters |
| bulk/streams, texts, huffman, bits | Write the streams, with LZ77 for text, runs for values that hold still, and Huffman codes |
| adaptive/slots, numbers, prediction, columns | Turn the slots into streams, a value at a time |
| adaptive/layout, byte_coder, entropy | Write those, with LZ77 for text and a range coder for everything |
| hits, searching, spool | Find the lines that hold a text, follow them across blocks, and keep a long one on disk |
| costs | Account for the bytes |
| farm, chatter.txt | Simulate the farm |

The format is described at the tops of archive.stet, frame.stet, block.stet, listing.stet,
splitting.stet and each method's layout.stet.

A module's tests are beside it. Those in scenes/ run whole commands on a simulated machine, with the
helpers in main.tests. The scripts in the project's test/ folder try the built program on real
files.
