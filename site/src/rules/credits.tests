test "a byline is \"By\" and some names" {
  expect is_byline(
    each(
      "By Joe Bell",
      "By Omar Said in Port Said",
      "BY JOE BELL",
      "by Joe Bell.",
      "\u{feff}By\u{a0}Will O’Neill Jr.\r\n",
      "By J. K. Bell, Émile al-Din & Ann de la Cruz",
      "By the Associated Press",
      "By staff reporters",
      "By Joe Bell, transport correspondent in Leeds",
      "By Joe Bell\nTransport Editor | Sunday Post",
    )
  )
}

test "a sentence or a heading that starts with \"By\" isn't one" {
  expect not is_byline(
    each(
      "",
      "By",
      "Joe Bell",
      "Bye Joe Bell",
      "By evening the crowd had gone.",
      "By Joe Bell and",
      "By Monday",
      "By the numbers",
      "By Joe Bell’s count, it rose.",
      "By Easter It Had Gone",
      "BY LAW ROADS MUST SHUT.",
      "By Whom?",
      "By Ten Votes",
      "By Jan 4",
      "By No Means Safe",
    )
  )
}

test "a byline has up to 200 characters" {
  expect is_byline("By {"É".repeat(197)}\n") and not is_byline("By {"É".repeat(198)}")
}

test "a credit is some jobs, and who did them" {
  expect is_credit(
    each(
      "(Reporting by Ann Lee; Editing by Tom Ward)",
      "Reporting by Ann Lee, editing by Tom Ward.",
      "(Additional reporting by Ann Lee in Leeds and Joe\nBell in York; Writing by Will May).",
      "(Reporting by Holbeck newsroom)",
      "[Writing and editing by Tom Ward]",
      "(EDITED BY TOM WARD)",
    )
  )
}

test "a remark that says anything more isn't one" {
  expect not is_credit(
    each(
      "",
      "(Reporting by)",
      "(Reporting Ann Lee)",
      "By Ann Lee",
      "(The line is shut.)",
      "(Reporting by Ann Lee showed that it was unsafe.)",
      "(Reporting by Ann Lee; Toll Now 52)",
      "(Reporting by Ann Lee, Not Tom Ward)",
      "REPORTING BY POLICE WAS WRONG",
      "And by Monday.",
    )
  )
}
