// Numbers a print in Chromium, and counts the pages that its certificates are printed on.
import { visitAndKill, withProfile } from "./browser.mjs";

export const largestRun = { edition_size: 99, artists_proofs: 50, printers_proofs: 50, sheetCount: 200, passCount: 12 };

const inches = { A4: [8.27, 11.69], Letter: [8.5, 11] };

// A print whose sheets all have every pass, and which is ready to be numbered. Each number of the
// edition is promised, starting from the last sheet.
export function backup({ sheetCount, passCount, ...plan }) {
  const passes = Array.from({ length: passCount }, (_, at) => ({
    ink: { name: `Ink ${at + 1}`, color: { red: 240 - 20 * at, green: 200 - 15 * at, blue: 120 } },
    drying: 0,
  }));
  const impressions = passes.map(({ ink }, pass) => (
    { pass, ink, printed_at: "2027-01-01T09:00:00Z", notes: { drying: 0 } }
  ));
  const sheets = Array.from({ length: sheetCount }, (_, at) => ({ number: at + 1, impressions }));
  for (let number = 1; number <= plan.edition_size; number += 1) sheets.at(-number).kept_number = number;
  const run = {
    plan: { title: "Moth", artist: "Ada", tolerance: 0.5, has_bat: true, passes, ...plan },
    surface: passCount - 1,
    sheets,
  };
  return JSON.stringify({ id: 1, picture: "heron", run });
}

export function openBackup(page, text) {
  return page.run(`{
    const field = document.querySelector("header input[type=file]"), chosen = new DataTransfer();
    chosen.items.add(new File([${JSON.stringify(text)}], "backup.json"));
    field.files = chosen.files;
    field.dispatchEvent(new Event("change", { bubbles: true }));
  }`);
}

// Shows one certificate, counting from 1, or with 0 all of them.
export function choose(page, at) {
  return page.run(`{
    const menu = document.querySelector("select");
    menu.selectedIndex = ${at};
    for (const name of ["input", "change"]) menu.dispatchEvent(new Event(name, { bubbles: true }));
  }`);
}

export async function pagesOf({ send }, paper) {
  const [paperWidth, paperHeight] = inches[paper];
  const options = { paperWidth, paperHeight, transferMode: "ReturnAsStream" };
  const { stream } = await send("Page.printToPDF", options);
  let pdf = "", piece;
  do {
    piece = await send("IO.read", { handle: stream, size: 1_000_000 });
    pdf += piece.base64Encoded ? atob(piece.data) : piece.data;
  } while (!piece.eof);
  return pdf.match(/\/Type \/Page\b/g).length;
}

// Runs `steps` on the certificates of a print that has a B.A.T. and these sizes.
export function withCertificates(sizes, steps) {
  return withProfile(profile => visitAndKill(profile, async page => {
    await page.click("Board");
    await openBackup(page, backup(sizes));
    for (const label of ["Sort the edition", "Number the edition…", "Number them", "Certificates"]) {
      await page.click(label);
    }

    await steps(page);
  }));
}
