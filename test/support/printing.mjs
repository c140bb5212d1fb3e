// Numbers a print in Chromium, and counts the pages that its certificates are printed on.
import { backup, openBackup } from "./backups.mjs";
import { visitAndKill, withProfile } from "./browser.mjs";

const inches = { A4: [8.27, 11.69], Letter: [8.5, 11] };

// Shows one certificate, counting from 1, or with 0 all of them.
export function choose(page, at) {
  return page.run(`{
    const menu = document.querySelector("select");
    menu.selectedIndex = ${at};
    for (const name of ["input", "change"]) menu.dispatchEvent(new Event(name, { bubbles: true }));
  }`);
}

export async function pagesOf({ send }, paper) {
  const [paperWidth, paperHeight] = inches[paper];
  const options = { paperWidth, paperHeight, transferMode: "ReturnAsStream" };
  const { stream } = await send("Page.printToPDF", options);
  let pdf = "", piece;
  do {
    piece = await send("IO.read", { handle: stream, size: 1_000_000 });
    pdf += piece.base64Encoded ? atob(piece.data) : piece.data;
  } while (!piece.eof);
  return pdf.match(/\/Type \/Page\b/g).length;
}

// Runs `steps` on the certificates of a print that has a B.A.T. and these sizes.
export function withCertificates(sizes, steps) {
  return withProfile(profile => visitAndKill(profile, async page => {
    await page.click("Board");
    await openBackup(page, backup(sizes));
    for (const label of ["Sort the edition", "Number the edition…", "Number them", "Certificates"]) {
      await page.click(label);
    }

    await steps(page);
  }));
}
