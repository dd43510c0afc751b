# farmlog

Packs a render farm's logs, and unpacks them byte for byte. It learns the templates of the messages,
and codes each variable slot by its type. Build it with `stet build -o farmlog`.

    ./farmlog simulate -o night.log            # 50 MB from a simulated farm
    ./farmlog pack night.log -o night.flog
    ./farmlog unpack night.flog | cmp - night.log
    ./farmlog report night.flog --top 3

With no file, a command reads standard input, and with no `-o`, it prints. It exits with 1 if an
archive is refused, and with 2 for a wrong option or a file that can't be read or written. The
report checks the whole archive, and shows where its bytes went:

    50,000,000 bytes of log in 2,759,981 (18.1 to 1)

      bytes  share    count  bits each  part
    521,639  18.9%  539,745        7.7  timestamps
    218,209   7.9%  671,698        2.6  counters
    894,083  32.4%  909,880        7.9  other numbers
    552,599  20.0%  674,958        6.5  names and paths
     69,415   2.5%   14,892       37.3  dictionary entries
    191,953   7.0%   37,001       41.5  text values
        785   0.0%       64       98.1  literal values
     34,368   1.2%    1,301      211.3  templates
    267,805   9.7%  503,776        4.3  order of lines
      8,741   0.3%      136      514.2  leftover lines
        384   0.0%       13      236.3  headers and checksums

      bytes  share    lines  bits each  template
    412,626  15.0%  100,699       32.8  *Z #* * INFO render: frame * bucket */240 done in *s
    249,846   9.1%   44,189       45.2  *Z #* * INFO render: frame * *% complete, * rays/pixel, *MB in use
    213,006   7.7%   38,998       43.7  *Z #* * DEBUG agent: heartbeat load=* temp=*C free=*MB

For that log, gzip takes 10.0 MB and xz 5.8 MB. On four cores with AVX-512, 2 GB from the farm took:

| | Time | Memory |
|-|-|-|
| `pack` from a file to a file | 1.1 s | 53 MB |
| `unpack` to a file, where writing it is the limit | 0.8 s | 47 MB |
| `unpack` to /dev/null | 0.35 s | 53 MB |

With only AVX2 it's about a fifth slower. Free text and first-version archives take about seven times
as long. The worst of a dozen 40 MB inputs that were made to be awkward took 2.5 s, and 170 MB for
each core. Logs that aren't mostly numbers in fixed messages gain less: a package manager's came out
10% larger than with xz.

## How it works
A log is cut into blocks of up to 4 MiB, and up to eight are packed at once. A block is packed in
*bulk*, a column at a time, if it has at least 512 KiB and is mostly templates. Any other goes to the
*adaptive* method, which is much slower, but needs no tables. The files in src/ are:

| Files | Job |
|-|-|
| tokens, templates, fields | Split lines into tokens, cluster similar lines, and group their slots |
| formats | Read and write numbers and timestamps, exactly or not at all |
| bulk/sorting | Guess each line's template from a hash, so that few lines have to be split |
| bulk/matching, digits, names | Read one slot of many lines at once, into a table or a dictionary |
| bulk/table, rendering | Hold those columns, and rebuild the log from them |
| bulk/layout, codings, order | Turn the table into streams, with differences for timestamps and counters |
| bulk/streams, texts, huffman, bits | Write the streams, with LZ77 for text and Huffman codes for everything |
| slots, numbers, prediction, columns | The adaptive method's streams, a value at a time |
| layout, byte_coder, entropy | Write those, with LZ77 for text and a range coder for everything |
| block, frame, archive, checksum | Choose a method or store the block, and add the checksums |
| source, crew | Cut the log into blocks, and spread them over the cores |
| costs, report | Account for the bytes |
| farm, chatter.txt | Simulate the farm |

The format is described at the tops of archive.stet, frame.stet, block.stet and both layout.stet
files.

## What's proved
- A block's frame is accepted exactly when it's whole, its sizes are possible and its checksums
  match, and reading one can't crash. A frame that was written is read back as it was. One that's
  cut short, or has any one byte changed, is refused.
- In the adaptive method, a number is recovered from its code, given the same earlier values. That
  the packer and the unpacker do have the same earlier values isn't proved, and nor is any of the
  bulk method's coding, but the next check covers both.
- A packed block is never larger than the original, apart from its 20-byte header.

## What's checked on every run
- `pack` unpacks each block that it compresses, and compares it with the original before writing it.
  If they ever differed, it would stop with exit code 101, and save nothing to `-o`. For a block in
  bulk, it compares each line where `unpack` would copy it out. That the two agree is only tested.
- `unpack` and `report` check each block's size, and a CRC of the whole log so far, before they use
  the block. CRCs catch accidents, and not forgery.

## What's only tested
- Whole logs come back, with odd spacing, leading zeros, oversized numbers, junk or no last newline.
  So do archives that were kept from the first and second versions.
- The bulk method's vector code reads and writes what the plain, value-at-a-time code does.
- The archive is the same from a file or a pipe, and on any number of cores. The blocks' checksums
  are joined into the whole log's.
- A slot only reads a value that it would write again exactly.
- A whole archive is refused if it's cut short anywhere, or a block is lost, repeated or moved.
- A forged block with the right checksum doesn't crash the decoder.
- A failed command, a kill or a power cut leaves the old output file or the new one.
- The report's parts add up to the size of the archive.

Speed and memory were measured by hand.
