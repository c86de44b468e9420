// How to write the notes. A test reads every example here, so the guide can't drift from the
// reader.

data Topic { example: Str, meaning: Str, points: List<Text> = [] }

const topics = [
  Topic {
    example: "Meeting: Parks Committee\nDate: 4 May 2027\nQuorum: 2",
    meaning: "The quorum is the fewest eligible members who must be present.",
  },
  Topic {
    example: "Members: Ann Ash (Chair), Bo Birch\nMembers: Cy Cole, Di Dale\nOthers: Ed Elm (Ranger)",
    meaning: "Others may speak but not vote. Each comma, semicolon or “and” begins another person, so a role goes in brackets. After this, any part of a name will do, or a role. Mr, Mrs or Ms never finds someone who is listed with a different one of the three.",
  },
  Topic {
    example: "18:00 Present: Ash, Birch, Cole",
    meaning: "Every other line begins with its time. This one is a roll call.",
    points: [
      "From here on, the members in the room are exactly these. Any that it takes out are queried.",
      "Present lines that follow one another in the same minute are one roll call.",
      "It never takes out Others, and takes out nobody if it gives no member.",
      "Brackets may hold only a role. Give a later arrival or a departure a timed line of its own.",
    ],
  },
  Topic {
    example: "18:00 Apologies: Dale",
    meaning: "“Present: all” and “all except Cole” work too.",
    points: [
      "They never bring in a member who is on an Apologies line anywhere in the notes.",
      "She comes in by arriving, or by being listed on a Present line. “All” then keeps her there.",
      "On an Apologies line, and after “all except”, brackets may hold anything.",
    ],
  },
  Topic {
    example: "18:00 Item 1: The bandstand\n18:01 Elm: It needs a roof.\n18:04 Elm finishes",
    meaning: "A speech runs until the next speech or piece of business, unless you note that it finishes. It never takes anyone in or out, and is queried if its first word is “leaves”, “left”, “withdraws”, “withdrew”, “arrives”, “arrived”, “returns” or “returned”.",
  },
  Topic {
    example: "18:05 Ash and Cole leave\n18:06 Ash and Cole return",
    meaning: "For a latecomer, write “arrives”. Notes in the same minute count in the order that you write them.",
  },
  Topic {
    example: "18:06 Birch declares an interest: tuba",
    meaning: "Declaring keeps a member’s vote.",
    points: [
      "“Declares an interest and leaves”, on one line, is standing aside.",
      "On separate lines it stays a declaration, and leaving during that item is queried.",
    ],
  },
  Topic {
    example: "18:06 Cole stands aside for item 2: owns it",
    meaning: "Standing aside loses the vote for the whole item.",
    points: [
      "Any interest is in the current item, unless you name another. A range such as “items 5-7” can’t be read.",
      "One in item 4 is also in its parts, such as 4a, 4(b) and 4.1.",
      "Its reason, after the colon, takes nobody out of the room.",
      "A reason with “leaves”, “left”, “withdraws” or “withdrew” is queried, unless the line leaves before its colon. Other wording isn’t noticed.",
    ],
  },
  Topic {
    example: "18:07 Ash moves: That we mend it.\n18:08 Birch seconds\n18:09 Cole amends: Add “in oak”.\n18:11 Withdrawn\n18:12 Vote: 2 for, 0 against, 1 abstaining",
    meaning: "Each is about the latest question still open, whose first seconder stands. A vote can also be “2-0-1” or “agreed”, and a tie can end “, casting vote for”.",
  },
  Topic {
    example: "18:12 Birch moves: That we paint it.\n18:12 Recorded vote: for Ash and Cole; against Birch; abstaining none",
    meaning: "A recorded vote names who voted which way, and counts like any other.",
    points: [
      "Semicolons separate the sides, in any order. A side may be left out, or say “none”.",
      "The line may end “; casting vote for” or “; casting vote against”.",
      "Name each person once, as on a Present line. Brackets may hold only a role. Being named brings nobody into the room.",
      "It’s flagged if anyone named wasn’t eligible, even to abstain. The result stands, and the flag recounts it without them.",
      "The minutes list the names, and the eligible members who didn’t vote. They end with a voting record, to print or download.",
      "In the chamber, each seat shows a tick, a cross or a dash. It’s square if the member wasn’t entitled to vote.",
    ],
  },
  Topic {
    example: "18:13 Item 2: The kiosk\n18:15 Recess\n18:25 Resume\n18:28 Item 1 resumed",
    meaning: "An item runs until another is called, or until “Item ends”. Recesses never count toward it. Calling its number again resumes it, and is queried if the title is another.",
    points: [
      "A number may hold only letters, digits, paired brackets, slashes, dashes and single stops.",
      "“Item 5/6” or “Item 5-6” is one item. It’s queried if a member stood aside for 5 or 6, and not for it.",
    ],
  },
  Topic {
    example: "18:29 Items 3 and 4: The paths\n18:35 Items 3 and 4 end",
    meaning: "Items taken together have one place on the agenda, one bar and one paragraph. The title is optional.",
    points: [
      "Give two numbers or more, each once, as in “Items 7, 8 and 9a”. A range such as “7 to 9” can’t be read.",
      "The same numbers, in any order, continue that entry, as does “Items 3 and 4 resumed”. It keeps its first order and title.",
      "“Item ends” ends it too. A line that ends only some of the numbers ends nothing, and is queried.",
      "Item 3 alone, or with other numbers, is another entry, with its own time, speeches and motions.",
      "Whoever stood aside for any one of them isn’t counted while they’re taken together.",
      "An interest that names no item is in each of them, wherever else it’s called.",
    ],
  },
  Topic {
    example: "18:36 Note: Anything else.\n18:37 Close",
    meaning: "A note is only a remark. “Close” ends the meeting, and any item that’s under way.",
  },
]

// The examples in order make a small meeting, to start from.
pub fn template() -> Text { "{topics.map(topic => topic.example).join("\n")}\n" }

pub view Guide() {
  <dl class="guide">
    for index, topic in topics key index {
      <dt><pre>{topic.example}</pre></dt>
      <dd>
        {topic.meaning}
        if not topic.points.is_empty() {
          <ul>
            for point in topic.points { <li>{point}</li> }
          </ul>
        }
      </dd>
    }
  </dl>
}
