// Makes backups of large prints, and opens them in Chromium.

export const largestRun = { edition_size: 99, artists_proofs: 50, printers_proofs: 50, sheetCount: 200, passCount: 12 };

// A print whose sheets all have every pass, and which is ready to be numbered. Each number of the
// edition is promised, starting from the last sheet.
export function backup({ sheetCount, passCount, ...plan }) {
  const passes = Array.from({ length: passCount }, (_, at) => ({
    ink: { name: `Ink ${at + 1}`, color: { red: 240 - 20 * at, green: 200 - 15 * at, blue: 120 } },
    drying: 0,
  }));
  const impressions = passes.map(({ ink }, pass) => (
    { pass, ink, printed_at: "2027-01-01T09:00:00Z", notes: { drying: 0 } }
  ));
  const sheets = Array.from({ length: sheetCount }, (_, at) => ({ number: at + 1, impressions }));
  for (let number = 1; number <= plan.edition_size; number += 1) sheets.at(-number).kept_number = number;
  const run = {
    plan: { title: "Moth", artist: "Ada", tolerance: 0.5, has_bat: true, passes, ...plan },
    surface: passCount - 1,
    sheets,
  };
  return JSON.stringify({ id: 1, picture: "heron", run });
}

export function openBackup(page, text) {
  return page.run(`{
    const field = document.querySelector("header input[type=file]"), chosen = new DataTransfer();
    chosen.items.add(new File([${JSON.stringify(text)}], "backup.json"));
    field.files = chosen.files;
    field.dispatchEvent(new Event("change", { bubbles: true }));
  }`);
}
