// The files that the scripts load. Their random numbers are the same on every run.
let state = 1;
export const below = (n) => Math.floor(((state = (state * 48271) % 2147483647) / 2147483647) * n);
export const pick = (choices) => choices[below(choices.length)];
export const run = (size, next) => Array.from({ length: size }, next).join("");
const words = `the the the to of and a with before after check tighten remove fit clean replace bolt
  cable cover motor brake sensor arm base joint grease belt lens door power switch`.split(/\s+/);

function prose(size) {
  let text = pick(words);
  while (text.length < size) text += " " + (below(8) ? pick(words) : `${below(90)} mm`);
  return text.slice(0, size - 1) + ".";
}

const revised = (text) => text.slice(0, 20) + below(10) + text.slice(21);
const twice = (make) => [make(), make()];
const paragraph = prose(500);

// Each gives a sentence's next and last wordings, from which there are 150,000 characters a file.
const shapes = {
  // A third are unchanged, a third revised and a third new.
  ordinary: (at, text = prose(50)) => [text, [text, revised(text), prose(50)][at % 3]],
  // Every sentence is a close match for every other, with other numbers.
  alike: () => twice(() => `Tighten bolt ${1000 + below(9000)} of joint ${10 + below(90)} to ${10 + below(90)} Nm, then stop.`),
  long: () => twice(() => run(500, (_, at) => (below(10) ? paragraph[at] : pick("0123456789")))),
  // Nearly every pair is close to 75%, so no comparison ends early.
  borderline: () => twice(() => run(50, () => pick("12"))),
};

// The next and last releases' files, at every limit.
export function largeRelease(shape) {
  state = 1;
  const next = ["Manual,Id,Source"], last = ["Manual,Id,Source,A,B,C,D,E,F,G,H"];
  for (let at = 0, characters = 0; characters < 150000; at++) {
    const [now, was] = shapes[shape](at);
    const targets = Array.from({ length: 8 }, () => (below(4) ? "訳".repeat(2 * was.length) : ""));
    next.push(`Manual ${at % 12},${at},"${now}"`);
    last.push(`Manual ${at % 12},${at},"${was}",${targets}`);
    characters += now.length;
  }
  return { next: next.join("\n"), last: last.join("\n") };
}

// One sentence in each of the manuals M0 to M11, which all save the same and so stay in order.
export const smallRelease = {
  next: "Manual,Id,Source" + run(12, (_, at) => `\nM${at},1,Close the door.`),
  last: "Manual,Id,Source,German,Polish",
};

// The two files of README.md's example.
export const exampleRelease = {
  next: `Manual,Id,Source
Arm,1,Tighten the bolts to 30 Nm.
Gripper,1,Wipe the lens with a dry cloth.
Arm,2,Wipe the lens with a dry cloth.
Arm,3,"Stop the arm, then open the door."
Gripper,2,Keep a gap of 5 mm.
Gripper,3,Wipe the lens with a soft cloth.`,
  last: `Manual,Id,Source,German,Polish
Arm,1,Tighten the bolts to 25 Nm.,Die Schrauben mit 25 Nm anziehen.,
Arm,3,"Stop the arm, then open the door.","Den Arm anhalten, dann die Tür öffnen.",
Gripper,2,Keep a gap of 8 mm.,,
Cart,7,Keep a gap of 5 mm.,5 mm Abstand halten.,`,
};

// The same, with a million random letters in one translation.
export const bulkyRelease = () => ({
  ...exampleRelease,
  last: `${exampleRelease.last}\nCart,8,Push the cart.,${run(1e6, () => pick("abcdefghijklmnopqrstuvwxyz"))},`,
});

export const withDryCloth = (files) => ({ ...files, next: files.next.replace("soft", "dry") });
