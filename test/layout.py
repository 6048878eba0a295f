#!/usr/bin/env python3
# Has a browser lay out a sheet from the built program, $PROGRAM, and checks where its text ends up.
import html, json, os, re, shutil, subprocess, sys

browser = shutil.which("chromium")
if browser is None:
    open(os.environ["SKIP_FILE"], "w").write("there's no chromium to measure text with")
    sys.exit()

# The arrangements all tie, so the first is the one in the heading.
names = [
    "W" * 200 + " and a long tail" * 20,
    "Two strobes on long arms, aimed in",
    "Two strobes on long arms, aimed out",
    "W" * 32,
    "Две вспышки на длинных штангах, ШИРОКО",
    "長いアームの二灯を外側に向ける" * 3,
    "ذراعان طويلان موجهان إلى الخارج",
    "\U0001f469\u200d\U0001f52c" * 30,
    "Wide" + "\u2003" * 50 + "apart",
]

# A run of each character shows up any whose width is taken to be too small.
ranges = [(0x21, 0x7E), (0xA1, 0x17F), (0x391, 0x3CE), (0x400, 0x45F), (0x5D0, 0x5EA), (0x621, 0x64A)]
alphabets = [code for first, last in ranges for code in range(first, last + 1)]
widest = [0x1C4, 0x1671, 0x2014, 0x2031, 0x27F6, 0x2E3B, 0xFDFD, 0x1242B, 0x1F41F, 0x1F634]
names += [f"{code} " + chr(code) * 60 for code in alphabets + widest]

plan = {
    "dive": {
        "depth": 10000 / 0.91, "murkiness": 0, "distance": 900 / 0.91,
        "blobs": [{"at": [0, 0, 0], "radii": [0.1, 0.1, 0.1], "color": "tomato"}],
    },
    "arrangements": [{"name": name, "lamps": []} for name in names],
}

# The last one is tuned, and has the longest figures that a plan can. Its lamps are off, so they stay.
# The first ten are in the picture, so both of its cards have a warning.
lamps = [{"at": [0, 0, 1], "lumens": 0}] * 10 + [
    {"at": [-570 - n, -570, -570], "aim": [-1000] * 3, "lumens": 0, "reach": 1000} for n in range(3)
]
arms = "Three arms, with a name that takes more than one line"
plan["arrangements"].append({"name": arms, "lamps": lamps})
names += [arms, arms + " (tuned)"]
json.dump(plan, open("plan.json", "w"))
command = [os.environ["PROGRAM"], "plan.json", "sheet.svg", "--width", "12"]
printed = subprocess.run(command, check=True, capture_output=True, encoding="utf-8").stdout

# It's measured in the sheet's own font, and in the wider one that stands in where that's missing.
measure = """<pre id="found"></pre><script>
const sheet = document.querySelector("svg");
const box = part => ({ ...part.getBoundingClientRect().toJSON(), text: part.textContent });
const texts = part => [...part.querySelectorAll(":scope > text")].map(box);
found.textContent = JSON.stringify(["", "DejaVu Sans"].map(font => {
  sheet.style.fontFamily = font;
  const cards = [...sheet.querySelectorAll("image")].map(image => ({
    back: box(image.previousElementSibling),
    picture: box(image),
    map_top: image.parentNode.querySelector("svg")?.parentNode.getScreenCTM().f,
    texts: texts(image.parentNode).filter(it => it.text != "RECOMMENDED"),
  }));
  return { sheet: box(sheet), heading: texts(sheet.querySelector("g")), cards };
}));
</script>"""
with open("page.html", "w", encoding="utf-8") as page:
    page.write('<meta charset="utf-8">' + open("sheet.svg", encoding="utf-8").read() + measure)

flags = ["--headless", "--no-sandbox", "--disable-background-networking", "--user-data-dir=profile"]
command = [browser, *flags, "--dump-dom", "page.html"]
page = subprocess.run(command, check=True, capture_output=True, encoding="utf-8", timeout=120).stdout
layouts = json.loads(html.unescape(re.search('<pre id="found">(.*?)</pre>', page)[1]))


def expect_within(texts, left, top, right, bottom):
    for text in texts:
        assert left <= text["left"] and text["right"] <= right, text
        assert top <= text["top"] and text["bottom"] <= bottom, text


map_width, map_height = 150, 96
for layout in layouts:
    sheet, heading, cards = layout["sheet"], layout["heading"], layout["cards"]
    expect_within(heading, sheet["left"], sheet["top"], sheet["right"], cards[0]["back"]["top"])
    assert "".join(line["text"] for line in heading[2:]) == printed.splitlines()[-1]

    assert len(cards) == len(names) + 12
    for card in cards:
        back = card["back"]
        expect_within(card["texts"], back["left"], card["picture"]["bottom"], back["right"], back["bottom"])

    warning, places = "A lamp would be in the picture", printed.split("\n\n")[1].splitlines()[1:]
    written, tuned = cards[len(names) - 2:len(names)]
    for card, count, expected in (written, 1, [warning]), (tuned, 7, [warning, *places]):
        notes, card["texts"] = card["texts"][-count:], card["texts"][:-count]
        assert " ".join(line["text"] for line in notes).split() == " ".join(expected).split()
        above = max(card["texts"][-1]["bottom"], card["map_top"] + map_height)
        for line in notes:
            expect_within([line], card["back"]["left"], above, card["back"]["right"], card["back"]["bottom"])
            above = line["bottom"]

    for name, card in zip(names, cards):
        *lines, contrast, _ = card["texts"]
        back = card["back"]
        assert "".join(line["text"] for line in lines) == name, name
        expect_within(lines, back["left"], back["top"], back["right"] - map_width, contrast["top"])
