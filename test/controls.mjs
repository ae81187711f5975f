// Selectors for the page's controls, by what they're for. Where several match, the first is meant.
export const labeled = (label) => `[aria-label='${label}']`;

export const exerciseMenu = ".tools [aria-haspopup]";
export const startAgain = "[role=menuitem]";
export const firstEstimates = ".hero button";
export const addArea = "#plan header button";

// These are in a dialog.
export const accept = "dialog .primary";
export const returnToOutside = "dialog .row button:not(.danger)";

// These are in each line of the log, which has the newest first.
export const pencil = "[aria-label^='Correct']";
export const cross = "[aria-label^='Strike out']";
export const oldestLine = "#log li:last-child";
