#!/bin/sh
# Runs the built program, $PROGRAM, at its usual picture size. It starts in an empty folder.
set -eu

cat > plan.json <<'PLAN'
{
  "dive": {
    "depth": 20, "murkiness": 3, "distance": 1.5, "daylight": 1000,
    "blobs": [{ "at": [0, 0, 0], "radii": [0.3, 0.2, 0.1], "color": "tomato" }]
  },
  "arrangements": [
    { "name": "Lens", "lamps": [{ "at": [0, 0.1, 0], "lumens": 5000 }] },
    { "name": "Arm & <clamp>", "lamps": [{ "at": [-0.7, 0.2, 0], "lumens": 5000 }] }
  ]
}
PLAN

"$PROGRAM" plan.json sheet.svg > printed
grep -q '^Recommended: Arm & <clamp> (contrast ' printed

# Another program's XML and zlib readers have to accept the sheet and its pictures.
python3 - <<'CHECK'
import base64, struct, zlib
import xml.etree.ElementTree as xml

sheet = xml.parse("sheet.svg")
assert "Arm & <clamp>" in [text.text for text in sheet.findall(".//{*}text")]

sizes = []
for image in sheet.findall(".//{*}image"):
    png = base64.b64decode(image.get("href").removeprefix("data:image/png;base64,"), validate=True)
    assert png[:8] == b"\x89PNG\r\n\x1a\n"
    chunks, at = {}, 8
    while at < len(png):
        end = at + 8 + int.from_bytes(png[at:at + 4], "big")
        assert zlib.crc32(png[at + 4:end]) == int.from_bytes(png[end:end + 4], "big")
        chunks[png[at + 4:at + 8]], at = png[at + 8:end], end + 4
    width, height = struct.unpack(">II", chunks[b"IHDR"][:8])
    assert len(zlib.decompress(chunks[b"IDAT"])) == height * (1 + 3 * width)
    sizes.append((width, height))

assert sizes == [(480, 320)] * 2 + [(240, 160)] * 12, sizes
CHECK

# The plan is safe under another name too.
cp plan.json kept.json
ln -s plan.json soft.svg
ln plan.json hard.svg
for link in soft.svg hard.svg; do
  code=0
  "$PROGRAM" plan.json "$link" --width 12 2> complaint || code=$?
  [ "$code" = 2 ]
  grep -q 'the sheet would replace the plan' complaint
  cmp plan.json kept.json
done

# Any other link is judged by what it points to.
ln -s kept.json other-soft.svg
ln kept.json other-hard.svg
for link in other-soft.svg other-hard.svg /dev/fd/3; do
  code=0
  "$PROGRAM" plan.json "$link" --width 12 3>> kept.json 2> complaint || code=$?
  [ "$code" = 2 ]
  grep -q "$link.*isn't a sheet" complaint
  cmp plan.json kept.json
done

ln -s sheet.svg to-sheet.svg
ln -s missing.svg to-nothing.svg
for link in to-sheet.svg to-nothing.svg; do
  "$PROGRAM" plan.json "$link" --width 12 > printed
  [ -L "$link" ]
done
cmp sheet.svg missing.svg

# A pipe, a device or a folder is never read to find out, which could wait forever.
"$PROGRAM" plan.json /dev/zero --width 12 | cmp - printed
cat sheet.svg printed > both
timeout 60 "$PROGRAM" plan.json /dev/stdout --width 12 | cmp - both
mkfifo pipe.svg
mkdir folder.svg
for name in pipe.svg folder.svg; do
  code=0
  timeout 60 "$PROGRAM" plan.json "$name" --width 12 2> complaint || code=$?
  [ "$code" = 3 ]
done

# Scores that couldn't be printed are lost output.
if [ -w /dev/full ]; then
  code=0
  "$PROGRAM" plan.json sheet.svg --width 12 > /dev/full 2> complaint || code=$?
  [ "$code" = 3 ]
  grep -q "the scores weren't printed" complaint
fi

# So are scores that go into a pipe whose reader has gone.
python3 - <<'CHECK'
import os, subprocess

reader, writer = os.pipe()
os.close(reader)
command = [os.environ["PROGRAM"], "plan.json", "sheet.svg", "--width", "12"]
run = subprocess.run(command, stdout=writer, stderr=subprocess.PIPE)
assert run.returncode == 3 and b"the scores weren't printed" in run.stderr, run
CHECK
