# farmlog

Packs a render farm's logs, and unpacks them byte for byte. It learns the templates of the messages,
and codes each variable slot by its type. Build it with `stet build -o farmlog`.

    ./farmlog simulate -o night.log            # 50 MB from a simulated farm
    ./farmlog pack night.log -o night.flog
    ./farmlog unpack night.flog | cmp - night.log
    ./farmlog report night.flog --top 3

With no file, a command reads standard input, and with no `-o`, it prints. It exits with 1 if an
archive is refused, and with 2 for a wrong option or a file that can't be read or written. The
report checks the whole archive, and shows where its bytes went:

    50,000,000 bytes of log in 2,776,657 (18.0 to 1)

      bytes  share    count  bits each  part
    560,544  20.2%  539,745        8.3  timestamps
    331,732  11.9%  730,597        3.6  counters
    784,084  28.2%  850,981        7.4  other numbers
    545,816  19.7%  675,445        6.5  names and paths
     57,300   2.1%   14,880       30.8  dictionary entries
    191,424   6.9%   37,001       41.4  text values
        500   0.0%       63       63.5  literal values
     29,552   1.1%    1,301      181.7  templates
    267,844   9.6%  503,776        4.3  order of lines
      7,500   0.3%      136      441.2  leftover lines
        361   0.0%       13      222.2  headers and checksums

      bytes  share    lines  bits each  template
    418,464  15.1%  100,699       33.2  *Z #* * INFO render: frame * bucket */240 done in *s
    252,660   9.1%   44,189       45.7  *Z #* * INFO render: frame * *% complete, * rays/pixel, *MB in use
    216,276   7.8%   38,998       44.4  *Z #* * DEBUG agent: heartbeat load=* temp=*C free=*MB

For that log, gzip takes 10.0 MB and xz 5.8 MB. On four cores, packing it took 0.25 s and 80 MB of
memory, and unpacking 0.15 s and 40 MB. A 2 GB log took 100 MB. The worst of a dozen 50 MB inputs
that were made to be awkward took 4 s, and another took 150 MB for each core. Logs that aren't
mostly numbers in fixed messages gain less: a package manager's came out 10% larger than with xz.

## How it works
A log is cut into blocks of up to 4 MiB, and up to eight are packed at once. The files in src/ are:

| Files | Job |
|-|-|
| tokens, templates | Split lines into tokens, and cluster similar lines |
| fields, slots | Give each slot a stream: numbers, names from a dictionary, or text |
| formats, prediction, numbers | Turn timestamps and counters into differences, or keep them literally |
| columns | Hold those streams, and rebuild the log from them |
| layout, byte_coder, entropy | Write the streams, with LZ77 for text and a range coder for everything |
| block, frame, archive | Store a block that won't shrink, and add the checksums |
| costs, report | Account for the bytes |
| farm, chatter.txt | Simulate the farm |

The format is described at the tops of archive.stet, frame.stet and layout.stet.

## What's proved
- A block's frame is accepted exactly when it's whole, its sizes are possible and its checksums
  match, and reading one can't crash. A frame that was written is read back as it was. One that's
  cut short, or has any one byte changed, is refused.
- A number is recovered from its code, given the same earlier values. That the packer and the
  unpacker do have the same earlier values isn't proved, but the next check covers it.
- A packed block is never larger than the original, apart from its 20-byte header.

## What's checked on every run
- `pack` unpacks each block that it compresses, and compares it with the original before writing it.
  If they ever differed, it would stop with exit code 101, and save nothing to `-o`.
- `unpack` and `report` check each block's size, and a CRC of the whole log so far, before they use
  the block. CRCs catch accidents, and not forgery.

## What's only tested
- Whole logs come back, with odd spacing, leading zeros, oversized numbers, junk or no last newline.
  So does an archive that was kept from the first version.
- A slot only reads a value that it would write again exactly.
- A whole archive is refused if it's cut short anywhere, or a block is lost, repeated or moved.
- A forged block with the right checksum doesn't crash the decoder.
- A failed command, a kill or a power cut leaves the old output file or the new one.
- The report's parts add up to the size of the archive.

Speed and memory were measured by hand.
