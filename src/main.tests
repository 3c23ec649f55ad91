// These tests run the real main on a simulated machine.
import sim
import server/scenarios { CommandResult, check_all_or_nothing, read_file, run_command, write_file }

const first = "She wore a red hat to the fair.\n"
const second = "She wore a blue hat to the fair.\n"

fn with_drafts(scene: fn()) {
  scenarios.run(main, autostart: false, files: [("a", first), ("b", second)], scene)
}

fn refusal(message: Str) -> CommandResult {
  CommandResult { exit_code: 2, stderr: "worddiff: {message}\n" }
}

// Checks what `compare` prints, whether or not it saves a list. Also checks that --reuse doesn't
// change the exit code, that no option changes the list, and that the list applies.
fn check_page(options: Str, before: Str, after: Str, page: Str, exit_code: u8 = 1) {
  with_drafts(() => {
    write_file("a", before)
    write_file("b", after)
    for saving in ["", " -e list"] {
      expect run_command("compare a b {options}{saving}")
        == CommandResult { exit_code, stdout: page }
    }

    without_reuse = options.replace("--reuse", "")
    expect run_command("compare a b -e without-reuse {without_reuse}").exit_code == exit_code
    _ = run_command("compare a b -e usual")
    expect read_file("list") == read_file("without-reuse")
    expect read_file("list") == read_file("usual")
    expect run_command("apply a list") == CommandResult { stdout: after }
  })
}

test "compare prints the changes, and exits as diff does" with scenarios {
  with_drafts(() => {
    expect run_command("compare a a") == CommandResult { stdout: "The drafts are identical.\n" }
    expect run_command("compare a b -c 1") == CommandResult {
      exit_code: 1,
      stdout: "@@ line 1 → 1 @@\n… a [-red-]\{+blue+} hat …\n\n"
        + "1 word deleted, 1 word inserted, 0 paragraphs moved.\n",
    }

    write_file("spaced", first.replace(" ", "  "))
    expect run_command("compare a spaced").exit_code == 1
    expect run_command("compare a spaced --spaces").stdout.contains("She \{+␣+}wore")
    expect run_command("compare a missing") == refusal("\"missing\": no such file or folder")
    expect run_command("compare a b -c -1").exit_code == 2
  })
}

test "there's color on a terminal, unless it's turned off" with scenarios {
  with_drafts(() => {
    expect run_command("compare a b", has_terminal: true).stdout.contains("\u{1b}[31m[-red-]")
    expect not run_command("NO_COLOR=1 compare a b", has_terminal: true).stdout.contains("\u{1b}")
  })
}

test "a reader that goes away ends the command quietly" with scenarios {
  with_drafts(() => {
    process = scenarios.start_command("compare a b")
    process.close_output()
    expect process.wait_for_exit(1m) == 141
  })
}

test "apply rebuilds the second draft from a saved list" with scenarios {
  with_drafts(() => {
    expect run_command("compare a b --edits list").exit_code == 1
    expect run_command("apply a list") == CommandResult { stdout: second }
    expect run_command("apply a list -o c") == CommandResult {}
    expect read_file("c") == second
  })
}

const bom = "\u{feff}"
const thanks = "Thanks to Ann."

test "a paragraph moves away from a byte-order mark" with scenarios {
  stays = "She wore a red hat to the fair, and lost it there."
  with_drafts(() => {
    write_file("a", "{bom}{thanks}\n\n{stays}\n")
    write_file("b", "{bom}{stays}\n\n{thanks}\n")
    expect run_command("compare a b") == CommandResult {
      exit_code: 1,
      stdout: "@@ line 1 → 1 @@\n[~moved to line 3: {thanks}~]\n\n{stays}\n\n"
        + "\{~moved from line 1: {thanks}~}\n\n"
        + "0 words deleted, 0 words inserted, 1 paragraph moved.\n",
    }
  })
}

test "a byte-order mark that's added or removed is a change of spacing" with scenarios {
  summary = "0 words deleted, 0 words inserted, 0 paragraphs moved.\n"
  (before, after, shown) = each(("", bom, "\{+<U+FEFF>+}"), (bom, "", "[-<U+FEFF>-]"))
  with_drafts(() => {
    write_file("a", "{before}{thanks}\n")
    write_file("b", "{after}{thanks}\n")
    expect run_command("compare a b -e list") == CommandResult {
      exit_code: 1,
      stdout: "{summary}Only the spacing changed in 1 place. To see where, add --spaces.\n",
    }

    expect run_command("compare a b --spaces")
      == CommandResult { exit_code: 1, stdout: "@@ line 1 → 1 @@\n{shown}{thanks}\n\n{summary}" }
    expect run_command("apply a list") == CommandResult { stdout: "{after}{thanks}\n" }
    expect run_command("apply a list -o c") == CommandResult {}
    expect read_file("c") == "{after}{thanks}\n"
  })
}

test "only the U+FEFF that starts a draft is a byte-order mark" with scenarios {
  with_drafts(() => {
    opening = "{bom}Keep \u{1b}[1m and \u{fffd} beside Acme"
    write_file("a", "{opening}\u{200e} Ltd today.\n\n{bom}Second part.\n")
    write_file("b", "{opening}\u{200f} Ltd today.\n\nSecond part.\n")
    expect run_command("compare a b") == CommandResult {
      exit_code: 1,
      stdout: "@@ line 1 → 1 @@\nKeep <U+001B>[1m and \u{fffd} beside "
        + "[-Acme<U+200E>-]\{+Acme<U+200F>+} Ltd today.\n\n[-<U+FEFF>Second-]\{+Second+} part.\n\n"
        + "2 words deleted, 2 words inserted, 0 paragraphs moved.\n",
    }
  })
}

test "a list that takes a byte-order mark as part of a word still applies" with scenarios {
  clauses = List.filled_by(881, i => "Clause {i.zero_pad(4)}.\n\n").join("") + "It is done\n"
  with_drafts(() => {
    write_file("a", "{bom}{clauses}")
    write_file("b", clauses)
    write_file(
      "list",
      "worddiff edits 1\nfirst 12348 78e320b89f516571\nsecond 12345 c5bef8ba99221010\n"
        + "delete \"{bom}Clause\"\ninsert \"Clause\"\nkeep 12339\n",
    )

    expect run_command("apply a list --out c") == CommandResult {}
    expect run_command("compare c b") == CommandResult { stdout: "The drafts are identical.\n" }
  })
}

test "a list that's refused writes nothing" with scenarios {
  with_drafts(() => {
    _ = run_command("compare a b -e list")
    list = read_file("list") else panic("the list wasn't saved")
    write_file("changed", list.replace("blue", "pink"))
    write_file("cut-short", list[..list.size - 4])
    expect run_command("apply b list -o c")
      == refusal("the edit list was made from a different draft")
    expect run_command("apply a b -o c") == refusal("that isn't an edit list")
    expect run_command("apply a changed -o c") == refusal("the edit list is damaged or incomplete")
    expect run_command("apply a cut-short -o c") == refusal("line 7 of the edit list is damaged")
    expect read_file("c") is none
  })
}

test "an input is never overwritten" with scenarios {
  with_drafts(() => {
    _ = run_command("compare a b -e list")
    list = read_file("list")
    for command in [
      "compare a b -e a",
      "compare a b -e ./b",
      "apply a list -o a",
      "apply a list -o list",
    ] {
      expect run_command(command) == refusal("the output would overwrite an input")
    }

    expect read_file("a") == first and read_file("b") == second and read_file("list") == list
  })
}

test "whatever fails, a rebuilt draft is saved whole or not at all" with scenarios {
  with_drafts(() => {
    _ = run_command("compare a b -e list")
    write_file("c", "an earlier file")
    check_all_or_nothing("apply a list -o c")
  })
}

test "whatever fails, an edit list is saved whole or not at all" with scenarios {
  with_drafts(() => {
    write_file("list", "an earlier file")
    check_all_or_nothing("compare a a -e list")
  })
}

test "a long draft that's rewritten during a comparison is read again" with scenarios {
  ending = "word ".repeat(220_000)
  with_drafts(() => {
    write_file("a", "earlier {ending}")
    write_file("b", "other {ending}")
    operation = each(1..=60)
    (result, change) = sim.pause_at_file_operation(
      operation,
      1m,
      () => run_command("compare a b -c 0"),
      _ => write_file("a", "later {ending}"),
    )

    if operation == 60 { expect change is none }  // So no operation was left out.
    expect result.exit_code == 1
    expect ["earlier", "later"].any(word => result.stdout.contains("\n[-{word}-]\{+other+} …\n"))
  })
}

test "so is a second draft" with scenarios {
  run_as_written()
  ending = "word ".repeat(220_000)
  with_drafts(() => {
    write_file("a", "other {ending}")
    write_file("b", "earlier {ending}")
    operation = each(1..=60)
    (result, change) = sim.pause_at_file_operation(
      operation,
      1m,
      () => run_command("compare a b -c 0"),
      _ => write_file("b", "later {ending}"),
    )

    if operation == 60 { expect change is none }
    expect result.exit_code == 1
    expect ["earlier", "later"].any(word => result.stdout.contains("\n[-other-]\{+{word}+} …\n"))
  })
}

test "apply judges a list by the old draft or the new, if that's rewritten meanwhile"
    with scenarios {
  run_as_written()
  ending = "word ".repeat(220_000)
  with_drafts(() => {
    write_file("a", "later {ending}")
    write_file("b", "other {ending}")
    _ = run_command("compare a b -e list")
    write_file("a", "much earlier {ending}")
    operation = each(1..=30)
    (result, change) = sim.pause_at_file_operation(
      operation,
      1m,
      () => run_command("apply a list"),
      _ => write_file("a", "later {ending}"),
    )

    if operation == 30 { expect change is none }
    expect result == CommandResult { stdout: "other {ending}" }
      or result == refusal("the edit list was made from a different draft")
  })
}

const delivery = "The seller delivers the goods to the warehouse in Leeds, packed and "
  + "labeled, at its own cost and risk."

const notice = "Either party may end this agreement by giving written notice to the other "
  + "at its registered office."

const interest = "Late payments carry interest at four percent a year, counted from the day "
  + "on which they fell due."

test "--reuse marks just the words that changed in a clause that moved" with scenarios {
  check_page(
    "--reuse",
    "The buyer pays each invoice within 30 days.\n\n{delivery}\n",
    "{delivery}\n\nThe buyer pays each invoice within 90 days.\n",
    "@@ line 1 → 1 @@\n[~reused at line 3: The buyer pays each invoice within 30 days.~]\n\n"
      + "The seller delivers the goods to the warehouse …\n\n"
      + "@@ line 4 → 2 @@\n… and labeled, at its own cost and risk.\n\n"
      + "\{~reused from line 1: The buyer pays each invoice within [-30-]\{+90+} days.~}\n\n"
      + "1 word deleted, 1 word inserted, 0 paragraphs moved, 1 piece reused.\n",
  )
}

test "a clause that was renumbered is reused, and long stretches of it are shortened"
    with scenarios {
  check_page(
    "--reuse -c 2",
    "1. {interest}\n\n2. {delivery}\n\n3. {notice}\n",
    "1. {delivery}\n\n2. {notice}\n\n"
      + "3. Late payments carry interest at nine percent a year, counted from the day on which "
      + "they fell due.\n",
    "@@ line 1 → 1 @@\n1. [~reused at line 5: Late payments … fell due.~][-\n\n"
      + "2. -]The seller …\n\n"
      + "@@ line 5 → 3 @@\n… and risk.\n\n[-3.-]\{+2.+} Either party …\n\n"
      + "@@ line 6 → 4 @@\n… registered office.\n\n"
      + "\{~reused from line 1: \{+3. +}Late payments … interest at [-four-]\{+nine+} percent a "
      + "… fell due.~}\n\n"
      + "3 words deleted, 3 words inserted, 0 paragraphs moved, 1 piece reused.\n",
  )
}

test "a moved sentence is reused, and its new spacing is only counted" with scenarios {
  check_page(
    "--reuse -c 3",
    "Signed in York.\n\n{delivery} Risk passes to the buyer when the goods are unloaded.\n\n"
      + "{notice} Notice by email is not enough.\n",
    "{delivery}\n\n{notice} Risk passes to the buyer when\n"
      + "the goods are unloaded. Notice by email is not enough.\n\nSigned in York.\n",
    "@@ line 1 → 1 @@\n[~moved to line 6: Signed in York.~]\n\nThe seller delivers …\n\n"
      + "@@ line 3 → 1 @@\n"
      + "… cost and risk. [~reused at line 3: Risk passes to … goods are unloaded.~]\n\n"
      + "Either party may …\n\n"
      + "@@ line 5 → 3 @@\n"
      + "… its registered office. \{~reused from line 3: Risk passes to … goods are unloaded.~} "
      + "Notice by email is not enough.\n\n\{~moved from line 1: Signed in York.~}\n\n"
      + "0 words deleted, 0 words inserted, 1 paragraph moved, 1 piece reused.\n"
      + "Only the spacing changed in 1 place. To see where, add --spaces.\n",
  )
}

test "a line is reused if it has eight words" with scenarios {
  check_page(
    "--reuse -c 4",
    "Prices include tax, packing, carriage and insurance.\n{delivery}\n"
      + "All disputes go to the courts of England.\n{notice}\n{interest}\n",
    "{delivery}\n{notice}\nPrices include tax, packing, carriage and insurance.\n{interest}\n"
      + "All disputes go to the courts of England.\n",
    "@@ line 1 → 1 @@\n[-Prices include tax, packing, carriage and insurance.\n"
      + "-]The seller delivers the …\n\n"
      + "@@ line 3 → 2 @@\n… own cost and risk.\n"
      + "[~reused at line 5: All disputes go to the courts of England.~]\n"
      + "Either party may end …\n\n"
      + "@@ line 5 → 3 @@\n… at its registered office.\n"
      + "\{+Prices include tax, packing, carriage and insurance.\n"
      + "+}Late payments carry interest …\n\n"
      + "@@ line 6 → 5 @@\n… which they fell due.\n"
      + "\{~reused from line 3: All disputes go to the courts of England.~}\n\n"
      + "7 words deleted, 7 words inserted, 0 paragraphs moved, 1 piece reused.\n",
  )
}

test "a piece is reused if half of its words stay" with scenarios {
  check_page(
    "--reuse",
    "Samples remain our property until someone buys them.\n\n"
      + "Drawings must be returned when the work is done.\n\n{delivery}\n\n{notice}\n",
    "{delivery}\n\n{notice}\n\n"
      + "Samples remain our property unless agreed otherwise beforehand.\n\n"
      + "Drawings must be returned on request, clean and undamaged.\n",
    "@@ line 1 → 1 @@\n"
      + "[~reused at line 5: Samples remain our property until someone buys them.~][-\n\n"
      + "Drawings must be returned when the work is done.\n\n"
      + "-]The seller delivers the goods to the warehouse …\n\n"
      + "@@ line 8 → 4 @@\n… notice to the other at its registered office.\n\n"
      + "\{~reused from line 1: Samples remain our property [-until someone buys "
      + "them.-]\{+unless agreed otherwise beforehand.+}~}\{+\n\n"
      + "Drawings must be returned on request, clean and undamaged.\n+}\n\n"
      + "13 words deleted, 13 words inserted, 0 paragraphs moved, 1 piece reused.\n",
  )
}

test "a piece that was split goes with the part that it has most ties with, or the earlier"
    with scenarios {
  check_page(
    "--reuse",
    "The tenant keeps the garden tidy and the gutters clear.\n\n"
      + "Rent is due on the first day of each month.\n\n{delivery}\n\n{notice}\n\n{interest}\n",
    "{delivery}\n\n{notice}\n\n{interest}\n\n"
      + "The tenant keeps the garden tidy all year round.\n\n"
      + "Someone leaves a garden tidy and the gutters clear.\n\n"
      + "Rent is due on the agreed date, in cash.\n\nFees fall on the first day of each month.\n",
    "@@ line 1 → 1 @@\n"
      + "[~reused at line 7: The tenant keeps the garden tidy and the gutters clear.~]\n\n"
      + "[~reused at line 13: Rent is due on the first day of each month.~]\n\n"
      + "The seller delivers the goods to the warehouse …\n\n"
      + "@@ line 10 → 6 @@\n… from the day on which they fell due.\n\n"
      + "\{~reused from line 1: The tenant keeps the garden tidy [-and the gutters "
      + "clear.-]\{+all year round.+}~}\{+\n\n"
      + "Someone leaves a garden tidy and the gutters clear.\n\n"
      + "Rent is due on the agreed date, in cash.\n\n"
      + "+}\{~reused from line 3: [-Rent is due-]\{+Fees fall+} on the first day of each "
      + "month.~}\n\n"
      + "7 words deleted, 23 words inserted, 0 paragraphs moved, 2 pieces reused.\n",
  )
}

test "--spaces and codes work inside a reused piece" with scenarios {
  check_page(
    "--reuse --spaces",
    "\u{feff}The fee\u{ad} is 500 pounds, payable by bank transfer within ten days.\n\n"
      + "{delivery}\n",
    "\u{feff}{delivery}\n\n"
      + "The fee\u{ad} is 500\u{a0}pounds, payable by bank transfer  within ten days.\n",
    "@@ line 1 → 1 @@\n"
      + "[~reused at line 3: The fee\u{ad} is 500 pounds, payable by bank transfer within ten "
      + "days.~][-↵↵-]The seller delivers the goods to the warehouse …\n\n"
      + "@@ line 4 → 2 @@\n… and labeled, at its own cost and risk.\n\{+↵+}\n"
      + "\{~reused from line 1: The fee\u{ad} is [-500 pounds,-]\{+500<U+00A0>pounds,+} payable "
      + "by bank transfer \{+␣+}within ten days.~}\{+↵+}\n\n"
      + "2 words deleted, 1 word inserted, 0 paragraphs moved, 1 piece reused.\n",
  )
}

test "--reuse counts the pairs even if there are none, unless the drafts are identical"
    with scenarios {
  with_drafts(() => {
    expect run_command("compare a a --reuse")
      == CommandResult { stdout: "The drafts are identical.\n" }
    expect run_command("compare a b --reuse").stdout
      .ends_with("\n1 word deleted, 1 word inserted, 0 paragraphs moved, 0 pieces reused.\n")
  })
}

test "-i marks just the words that really changed" with scenarios {
  check_page(
    "-i",
    "The buyer pays the seller within 30 days.\n",
    "The Buyer pays the Seller within 90 days.\n",
    "@@ line 1 → 1 @@\nThe Buyer pays the Seller within [-30-]\{+90+} days.\n\n"
      + "1 word deleted, 1 word inserted, 0 paragraphs moved.\n",
  )

  check_page(
    "--ignore-case",
    "No Implied warranty is given.\n",
    "NO EXPRESS WARRANTY IS GIVEN.\n",
    "@@ line 1 → 1 @@\nNO [-Implied-]\{+EXPRESS+} WARRANTY IS GIVEN.\n\n"
      + "1 word deleted, 1 word inserted, 0 paragraphs moved.\n",
  )
}

test "-i exits with 0 if the drafts differ only in case, or not at all" with scenarios {
  check_page(
    "-i",
    "Limitation of liability\n\nThe SELLER is not liable for delay in Zone A.\n",
    "LIMITATION OF LIABILITY\n\nThe Seller is not liable for delay in zone a.\n",
    "The drafts differ only in case.\n",
    exit_code: 0,
  )

  check_page(
    "-i",
    "The Buyer pays.\n",
    "The Buyer pays.\n",
    "The drafts are identical.\n",
    exit_code: 0,
  )
}

test "-i ignores the case of no letters but A to Z" with scenarios {
  check_page(
    "-i",
    "The école stands beside the café shown in note [a] of the plan.\n",
    "The École stands beside the Café shown in note \{A} of the Plan.\n",
    "@@ line 1 → 1 @@\n"
      + "The [-école-]\{+École+} stands beside the Café shown in note [-[a]-]\{+\{A}+} of the Plan.\n"
      + "\n2 words deleted, 2 words inserted, 0 paragraphs moved.\n",
  )
}

test "with -i, a change of spacing still makes the drafts differ" with scenarios {
  check_page(
    "-i",
    "The buyer pays the seller on delivery.\n",
    "The Buyer pays the Seller\non delivery.\n",
    "0 words deleted, 0 words inserted, 0 paragraphs moved.\n"
      + "Only the spacing changed in 1 place. To see where, add --spaces.\n",
  )
}

test "a change of case starts no passage" with scenarios {
  check_page(
    "-i -c 2",
    "Payment terms\n\n"
      + "The buyer pays each invoice to the seller within 30 working days of the invoice date.\n",
    "PAYMENT TERMS\n\n"
      + "The Buyer pays each Invoice to the Seller within 90 Working Days of the Invoice Date.\n",
    "@@ line 3 → 3 @@\n… Seller within [-30-]\{+90+} Working Days …\n\n"
      + "1 word deleted, 1 word inserted, 0 paragraphs moved.\n",
  )
}

test "a paragraph moves past one that changed case" with scenarios {
  check_page(
    "-i",
    "Thanks to Ann.\n\nShe wore a red hat to the county fair, and lost it there.\n",
    "She wore a red hat to the County Fair, and lost it there.\n\nThanks to Ann.\n",
    "@@ line 1 → 1 @@\n[~moved to line 3: Thanks to Ann.~]\n\n"
      + "She wore a red hat to the County Fair, and lost it there.\n\n"
      + "\{~moved from line 1: Thanks to Ann.~}\n\n"
      + "0 words deleted, 0 words inserted, 1 paragraph moved.\n",
  )
}

test "a paragraph that moved and changed case doesn't count as moved, but may be reused"
    with scenarios {
  (before, after) = ("{interest}\n\n{delivery}", "{delivery}\n\n{interest.upper_ascii()}")
  check_page(
    "-i -c 0",
    before,
    after,
    "@@ line 1 → 1 @@\n[-{interest}\n\n-] …\n\n"
      + "@@ line 3 → 1 @@\n… \{+\n\n{interest.upper_ascii()}+}\n\n"
      + "18 words deleted, 18 words inserted, 0 paragraphs moved.\n",
  )

  check_page(
    "-i -c 1 --reuse",
    before,
    after,
    "@@ line 1 → 1 @@\n[~reused at line 3: Late … due.~]\n\nThe …\n\n"
      + "@@ line 3 → 1 @@\n… risk.\n\n\{~reused from line 1: LATE … DUE.~}\n\n"
      + "0 words deleted, 0 words inserted, 0 paragraphs moved, 1 piece reused.\n",
  )
}

test "drafts that differ only in case get just one line, whatever the other options"
    with scenarios {
  check_page(
    "-i --reuse --spaces",
    "Yes\n\nYES",
    "YES\n\nYes",
    "The drafts differ only in case.\n",
    exit_code: 0,
  )
}

test "invisible characters are shown by their codes, but not in context" with scenarios {
  check_page(
    "",
    "We ❤\u{fe0f} you. Pay 30 pounds within ten days of our note\u{fe0f} to you.\n",
    "We ❤\u{fe0f} you. Pay 3\u{2063}0 pounds within ten days\u{e0048}\u{e0069} of our note to you.\n",
    "@@ line 1 → 1 @@\nWe ❤\u{fe0f} you. Pay [-30-]\{+3<U+2063>0+} pounds within ten "
      + "[-days-]\{+days<U+E0048><U+E0069>+} of our [-note<U+FE0F>-]\{+note+} to you.\n\n"
      + "3 words deleted, 3 words inserted, 0 paragraphs moved.\n",
  )
}

// Two copies of a contract that has these of its eight clauses.
fn contract_twice(numbers: [Int], spaces: Str) -> Text {
  clauses = numbers.map(n => {
    closing = if n is 2 | 5 {
      "Witnessed by an officer of the company."
    } else {
      "Initialled by the buyer and the seller."
    }

    "{n}. This clause covers lot {n}.{spaces}{closing}"
  })

  (clauses + clauses).join(spaces) + "\n"
}

fn with_last_lot_changed(contract: Str) -> Text {
  at = contract.find_last_bytes("lot 8.") else panic("the contract has its last clause")
  "{contract[..at]}lot 99.{contract[at + 6..]}"
}

test "clauses that are deleted from two copies of a contract mark no others" with scenarios {
  closing = "Initialled by the buyer and the seller."
  (third, sixth) = (
    "… the company.\n\n[-3. This clause covers lot 3.\n\n{closing}\n\n-]4. This …\n\n",
    "… the company.\n\n[-6. This clause covers lot 6.\n\n{closing}\n\n-]7. This …\n\n",
  )

  check_page(
    "-c 2",
    contract_twice([1, 2, 3, 4, 5, 6, 7, 8], "\n\n"),
    with_last_lot_changed(contract_twice([1, 2, 4, 5, 7, 8], "\n\n")),
    "@@ line 9 → 9 @@\n{third}@@ line 21 → 17 @@\n{sixth}"
      + "@@ line 41 → 33 @@\n{third}@@ line 53 → 41 @@\n{sixth}"
      + "@@ line 61 → 45 @@\n… covers lot [-8.-]\{+99.+}\n\nInitialled by …\n\n"
      + "53 words deleted, 1 word inserted, 0 paragraphs moved.\n",
  )
}

test "nor do clauses that are added to both copies, with no blank lines" with scenarios {
  closing = "Initialled by the buyer and the seller."
  (third, sixth) = (
    "… the company.\n\{+3. This clause covers lot 3.\n{closing}\n+}4. This …\n\n",
    "… the company.\n\{+6. This clause covers lot 6.\n{closing}\n+}7. This …\n\n",
  )

  check_page(
    "-c 2",
    contract_twice([1, 2, 4, 5, 7, 8], "\n"),
    with_last_lot_changed(contract_twice([1, 2, 3, 4, 5, 6, 7, 8], "\n")),
    "@@ line 5 → 5 @@\n{third}@@ line 9 → 11 @@\n{sixth}"
      + "@@ line 17 → 21 @@\n{third}@@ line 21 → 27 @@\n{sixth}"
      + "@@ line 23 → 31 @@\n… covers lot [-8.-]\{+99.+}\nInitialled by …\n\n"
      + "1 word deleted, 53 words inserted, 0 paragraphs moved.\n",
  )
}

test "a heading stays if only stray words are on its other side" with scenarios {
  (gone, come) = each(
    ("Risk passes when the buyer collects.", "Every price that a buyer sees includes tax."),
    ("Written notice goes to the office.", "Any dispute goes to the courts of England."),
  )

  check_page(
    each("", "-i"),
    "{gone}\n\nFees\n\nRent is due monthly.\n",
    "We ship on Fridays.\n\nFees\n\n{come}\n",
    "@@ line 1 → 1 @@\n[-{gone}-]\{+We ship on Fridays.+}\n\nFees\n\n"
      + "[-Rent is due monthly.-]\{+{come}+}\n\n10 words deleted, 12 words inserted, 0 paragraphs moved.\n",
  )
}

test "a heading moves if it passed four words in a row" with scenarios {
  check_page(
    "",
    "Fees\n\nRent is paid within 30 days.\n",
    "Rent is paid within 90 days.\n\nFees\n",
    "@@ line 1 → 1 @@\n[~moved to line 3: Fees~]\n\nRent is paid within [-30-]\{+90+} days.\n\n"
      + "\{~moved from line 1: Fees~}\n\n1 word deleted, 1 word inserted, 1 paragraph moved.\n",
  )
}

const prices = "All prices are subject to change without notice."
const risk = "The seller delivers the goods at its own cost and its own risk."
const payment = "The buyer pays each invoice within thirty days of the delivery."

test "a paragraph moves into the place of other text, though a copy of it went" with scenarios {
  check_page(
    each("", "-i"),
    "{prices}\n\n{risk}\n\n{prices}\n\n{payment}\n\nDisputes go to arbitration.\n",
    "{risk}\n\n{payment}\n\n{prices}\n",
    "@@ line 1 → 1 @@\n[~moved to line 5: {prices}~]\n\n{risk}\n\n[-{prices}\n\n-]{payment}\n\n"
      + "[-Disputes go to arbitration.-]\{~moved from line 1: {prices}~}\n\n"
      + "12 words deleted, 0 words inserted, 1 paragraph moved.\n",
  )
}

test "a paragraph moves to the first of its new places, though a copy of it came" with scenarios {
  check_page(
    each("", "-i"),
    "Disputes go to arbitration.\n\n{risk}\n\n{payment}\n\n{prices}\n",
    "{prices}\n\n{risk}\n\n{prices}\n\n{payment}\n\nRefunds are made to cards.\n",
    "@@ line 1 → 1 @@\n[-Disputes go to arbitration.-]\{~moved from line 7: {prices}~}\n\n"
      + "{risk}\n\n\{+{prices}\n\n+}{payment}\n\n"
      + "[~moved to line 1: {prices}~]\{+Refunds are made to cards.+}\n\n"
      + "4 words deleted, 13 words inserted, 1 paragraph moved.\n",
  )
}

test "paragraphs that moved together are one move, which is shortened" with scenarios {
  check_page(
    "-c 2",
    "Fees\n\nRent is due on the first of each month.\n\n{delivery}\n",
    "{delivery}\n\nFees\n\nRent is due on the first of each month.\n",
    "@@ line 1 → 1 @@\n[~moved to line 3: Fees\n\nRent … each month.~]\n\nThe seller …\n\n"
      + "@@ line 6 → 2 @@\n… and risk.\n\n\{~moved from line 1: Fees\n\n"
      + "Rent … each month.~}\n\n0 words deleted, 0 words inserted, 2 paragraphs moved.\n",
  )
}

test "a join is shown, and other spacing beside it is only counted" with scenarios {
  check_page(
    "",
    "Pay in ten days.\n\nKeep the receipt.\nSign below.\n",
    "Pay in ten days. Keep the receipt. Sign below.\n",
    "@@ line 1 → 1 @@\nPay in ten days.[-↵↵-]\{+␣+}Keep the receipt. Sign below.\n\n"
      + "0 words deleted, 0 words inserted, 0 paragraphs moved.\n"
      + "Only the spacing changed in 1 place. To see where, add --spaces.\n",
  )
}

test "a short paragraph that was joined isn't a whole paragraph to pass" with scenarios {
  check_page(
    "",
    "Fees\n\nPay now.\n\nThanks.\n",
    "Pay now. Thanks.\n\nFees\n",
    "@@ line 1 → 1 @@\n\{+Pay now. Thanks.\n\n+}Fees\n[-\nPay now.\n\nThanks.\n-]\n\n"
      + "3 words deleted, 3 words inserted, 0 paragraphs moved.\n",
  )
}

test "editing one copy while another is added is a move and an insertion" with scenarios {
  check_page(
    "-c 2",
    "Pay in ten days.\n\n{delivery}\n\nPay in ten days.\n\n"
      + "Either party may end this agreement by giving written notice.\n",
    "Pay in six days.\n\n{delivery}\n\nPay in ten days.\n\n"
      + "Either party may end this agreement by giving written notice.\n\nPay in ten days.\n",
    "@@ line 1 → 1 @@\n[~moved to line 9: Pay in ten days.~]\{+Pay in six days.+}\n\n"
      + "The seller …\n\n@@ line 8 → 8 @@\n… written notice.\n\n"
      + "\{~moved from line 1: Pay in ten days.~}\n\n"
      + "0 words deleted, 4 words inserted, 1 paragraph moved.\n",
  )
}

test "-i finds a reused piece that changed both its case and a word" with scenarios {
  check_page(
    "-i --reuse -c 2",
    "No warranty is given for goods that were altered.\n\n{delivery}\n",
    "{delivery}\n\nNO WARRANTY IS GIVEN FOR GOODS THAT WERE RESOLD.\n",
    "@@ line 1 → 1 @@\n[~reused at line 3: No warranty … were altered.~]\n\n"
      + "The seller …\n\n@@ line 4 → 2 @@\n… and risk.\n\n"
      + "\{~reused from line 1: NO WARRANTY … THAT WERE [-altered.-]\{+RESOLD.+}~}\n\n"
      + "1 word deleted, 1 word inserted, 0 paragraphs moved, 1 piece reused.\n",
  )
}

const story = "{thanks}\n\nShe wore a red hat to the fair, and lost it there.\n"

const story_list = "worddiff edits 1\nfirst 67 d9d27bb59e107d3b\nsecond 68 cc6a0ff0a8379ad7\n"
  + "cut 14\ndelete \"\\n\\n\"\nkeep 11\ndelete \"red\"\ninsert \"blue\"\nkeep 37\n"
  + "insert \"\\n\"\npaste 0 14\ninsert \"\\n\"\n"

test "a list still applies if its lines end with CR LF" with scenarios {
  with_drafts(() => {
    write_file("a", story)
    write_file("list", story_list.replace("\n", "\r\n"))
    expect run_command("apply a list") == CommandResult {
      stdout: "She wore a blue hat to the fair, and lost it there.\n\n{thanks}\n",
    }
  })
}

test "a list is refused for another draft, even if its edits fit" with scenarios {
  with_drafts(() => {
    write_file("a", story.replace("Ann", "Bob"))
    write_file("list", story_list)
    expect run_command("apply a list") == refusal("the edit list was made from a different draft")
  })
}
