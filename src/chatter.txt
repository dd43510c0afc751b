900 INFO render: frame {frame} bucket {bucket}/240 done in {seconds}s
400 INFO render: frame {frame} {percent}% complete, {small} rays/pixel, {megabytes}MB in use
120 INFO render: starting frame {next_frame} of job {job} on {small} threads
+ INFO render: loading scene {shot}/scenes/lighting_v{version}.usd
+ INFO render: camera shotCam, resolution <1920x1080|2048x858|3840x2160>, {small} samples
120 INFO render: wrote {shot}/<beauty|depth|normals|motion|cryptomatte>.{frame}.exr ({large} bytes)
+ INFO render: peak memory {megabytes}MB, wall time {elapsed}
60 DEBUG render: built the <triangle|curve|volume|instance> hierarchy over {large} primitives in {ms}ms
40 DEBUG render: adaptive sampling stopped at noise level {ratio}
30 DEBUG render: <subdivided|displaced|tessellated> {asset} into {large} micropolygons
20 DEBUG render: light tree holds {small} <area|dome|spot|mesh> lights
15 INFO render: checkpoint saved for frame {frame} after {elapsed}
12 WARN render: clamped {small} fireflies in bucket {bucket}
8 WARN render: <NaN|infinite|negative> pixel at ({ms}, {ms}) from shader {asset}_surface
6 WARN render: {asset} has no <normals|UVs|material>, so it gets the default
3 ERROR render: frame {frame} of job {job} ran out of memory at {megabytes}MB
+ WARN queue: returning frame {frame} to the queue, attempt {small}
2 ERROR render: segmentation fault in <ray traversal|the hair shader|volume marching> at 0x{hash}
300 DEBUG texture: cache hit ratio {ratio}, {megabytes}MB resident
150 DEBUG texture: opened /library/textures/{asset}/<albedo|roughness|normal|height>.tx in {ms}ms
50 DEBUG texture: evicted {small} tiles to make room
20 INFO texture: converting {asset}_<albedo|mask|bump>.png to a tiled mipmap
8 WARN texture: {asset} isn't mipmapped, which will be slow
4 WARN texture: unknown color space "<ACEScg|sRGB|linear|raw>" on {asset}
2 ERROR texture: can't find /library/textures/{asset}/<albedo|height>.tx
350 DEBUG agent: heartbeat load={load} temp={heat}C free={megabytes}MB
80 DEBUG agent: network totals rx={traffic} dropped={small}
50 DEBUG agent: gpu {small} at {percent}% with {megabytes}MB of VRAM
25 DEBUG agent: clock is {drift}ms from the time server
15 INFO agent: scratch disk is {percent}% full
10 INFO agent: cleaned {small} stale <locks|sockets|temporary files>
6 INFO agent: <mounted|unmounted|remounted> /mnt/<shows|library|cache|dailies> read-write
5 WARN agent: fan {small} has slowed to {ms} rpm
4 WARN agent: throttling the processor at {heat}C
2 WARN agent: corrected a memory error in bank {small}
1 ERROR agent: watchdog restarted the <renderer|uploader|monitor> after {elapsed}
100 INFO queue: assigned frame {next_frame} of job {job} with priority {percent}
+ DEBUG queue: lease {hash} runs until {deadline}
70 DEBUG queue: {waiting} frames waiting, {small} nodes idle
25 INFO queue: {artist} submitted job {new_job} for {shot} to the <lighting|effects|comp|overnight> pool
+ DEBUG queue: split into {small} chunks, estimated at {elapsed} each
15 INFO queue: job {job} is finished, so {artist} gets the good news
8 INFO queue: {artist} <paused|resumed|canceled|requeued> job {job}
6 INFO queue: {artist} raised the priority of job {job} to {percent} "for dailies"
5 INFO queue: job {job} is waiting for its <simulation|cache|plate|layout> dependency
4 WARN queue: frame {frame} has run for {elapsed}, far longer than its neighbors
3 WARN queue: preempted by a rush job from {artist}
1 ERROR queue: gave up on frame {frame} of job {job} after {small} attempts
70 DEBUG license: checked out <renderer|denoiser|simulator|compositor> seat {small} of 200
60 DEBUG license: returned a seat after {elapsed}
8 WARN license: all seats are taken, trying again in {small}s
1 ERROR license: server lic0{digit} didn't answer within {ms}ms
110 DEBUG storage: <read|wrote> {large} bytes at {load}MB/s via filer0{digit}
45 INFO storage: published {shot}/beauty.{frame}.exr checksum={hash}
30 DEBUG storage: prefetched {asset}.<abc|vdb|usd> to the local cache
10 WARN storage: slow <lookup|commit|read> on filer0{digit}: {ms}ms
5 WARN storage: {artist} is at {percent}% of quota
2 ERROR storage: stale file handle for {shot}/cache/{asset}.vdb
+ WARN storage: retrying with a fresh mount
90 INFO sim: <smoke|ocean|cloth|crowd|fire> step {frame} took {seconds}s over {small} substeps
50 DEBUG sim: pressure solve converged after {percent} iterations, residual {ratio}
30 DEBUG sim: {large} particles alive, {ms} born, {ms} culled
12 INFO sim: cached {shot}/fx/{asset}.{frame}.vdb
5 WARN sim: {asset} intersects itself in {small} places
1 ERROR sim: the <cloth|hair|ocean> exploded at frame {frame}
60 INFO denoise: filtered frame {frame} using {digit} neighbors in {seconds}s
20 DEBUG denoise: variance fell from {ratio} to {ratio}
3 WARN denoise: the <albedo|normal|motion> guide is missing
45 INFO comp: merged {small} layers for frame {frame}
20 DEBUG comp: node <Grade|Blur|Merge|Defocus|Grain>{digit} evaluated in {ms}ms
10 INFO comp: encoded {shot}/review_v{version}.mov at {ms} kb/s
+ INFO comp: posted to dailies for {artist}
3 WARN comp: plate is {small} frames shorter than the cut
25 DEBUG shader: compiled {asset}_<surface|volume|displacement> with {ms} instructions
10 DEBUG shader: folded {small} constants and removed {small} unused layers
3 WARN shader: parameter "<sheen|coat|thinFilm>" is deprecated
12 DEBUG power: rack {digit} draws {megabytes}W, inlet air at {small}C
2 INFO power: <waking|parking> {small} spare nodes
1 WARN power: the coffee machine is on the render circuit again
40 DEBUG scene: composed the <layout|animation|lookdev|lighting|effects|groom> layer in {ms}ms
25 DEBUG scene: expanded {small} <payloads|references|variants|instancers> under /world/{asset}
12 INFO scene: resolved {asset} to version {version}
5 WARN scene: <camera|skeleton|light rig|set dressing> is older than the approved one
2 ERROR scene: cycle of references through /world/{asset}/geo
20 DEBUG groom: grew {large} <hairs|feathers|scales|leaves> from {ms} guides
8 DEBUG groom: <clumping|frizz|curl|wind> modifier took {seconds}s
2 WARN groom: {small} guides on {asset} have zero length
18 DEBUG crowd: {ms} agents are <walking|running|idling|cheering|fleeing>
4 WARN crowd: agent {ms} is stuck behind the {asset}
16 INFO qc: frame {frame} passed the <black frame|flicker|alpha|gamut|dead pixel> check
3 WARN qc: frame {frame} differs from its neighbors by {percent}%
+ INFO qc: flagged for {artist} to look at in the morning
14 DEBUG color: applied the <show|shot|display|neutral> LUT from {shot}/color/grade.cube
6 DEBUG color: converting <Rec709|P3|LogC|Rec2020> to the working space
10 INFO cloud: <uploaded|downloaded> {megabytes}MB in region <east|west|north>
4 INFO cloud: spot price is ${ratio} per core hour
2 WARN cloud: instance will be reclaimed in {percent}s
9 DEBUG tracker: POST /api/shots/{job}/status returned <200|201|204|409|503> in {ms}ms
3 INFO tracker: marked {shot} as <rendering|rendered|approved|retake>
5 INFO backup: wrote {megabytes}MB to tape {digit}
2 INFO backup: verified <project files|plates|finals> against the catalog
