// What `rank` and `protect` print with `--json`. Other programs rely on every key.
import json
import server/scenarios { CommandResult, run_command }
import ../assumptions { Corridor }
import ../forecast { Forecast }
import ../main { with_program }
import ../sketches { sketch }
import ./studies { high_pass, lone_gap, low_pass, write_strip, write_study, write_twin_passes }

test "rank gives the same figures as JSON" with scenarios {
  with_program(() => {
    write_strip()
    printed = run_command("rank study --futures 16 --years 4 --seed 3 --json").stdout
    found = json.decode<Forecast>(printed)
    expect found.closures[0].extra_pairless_years.mean == 1.25
    expect json.parse(printed).at("plan").at("seed").int() == 3
  })
}

test "protect gives the same figures as JSON, under the keys in README.md" with scenarios {
  with_program(() => {
    write_twin_passes([Corridor { ..high_pass, safe: true }, low_pass, lone_gap])
    printed =
      json.parse(run_command("protect study --budget 1 --futures 16 --years 2 --json").stdout)
    expect printed.at("settings").at("futures").int() == 16 and printed.at("budget").int() == 1
    expect printed.at("safe").item(0).text() == "High Pass"
    expect printed.at("in_every_unbeaten_plan").item(0).text() == "Lone Gap"
    expect printed.at("saved_years_with_all_open").at("mean").float() == 2.0

    best = printed.at("plans").item(0)
    expect best.at("corridors").item(0).text() == "Lone Gap" and best.at("cost").int() == 1
    expect best.at("rank").int() == 1
    expect not best.at("is_tied").bool() and not best.at("is_beaten").bool()
    expect best.at("saved_years").at("noise").float() == 1.25

    spur = printed.at("plans").item(2).at("ranges").item(2)
    expect spur.at("name").text() == "Spur" and spur.at("saved_years").at("mean").float() == 0.0
    expect spur.at("summary").at("account").at("closing").int() == 16
  })
}

// Main's male is West's mate until the ford is lost in year 3, and East's while the gate is open.
fn write_ford_and_gate(ford_cost: Int, is_gate_safe: Bool) {
  write_study(
    sketch(["A0B1C"]),
    [("West", 1, 0), ("Main", 0, 1), ("East", 1, 0)],
    [
      Corridor { id: 1, name: "Ford", cost: ford_cost, lost_in_year: 3 },
      Corridor { id: 2, name: "Gate", safe: is_gate_safe },
    ],
  )
}

// A range's summary over eight futures, in which its one cat is pairless for the last `years`.
fn pairless_for(years: Int) -> Text {
  """
    "summary": \{
      "futures_emptied": 0, "emptyings": 0, "futures_resettled": 0, "resettlements": 0,
      "futures_ending_pairless": {if years > 0 { 8 } else { 0 }}, "mean_pairless_years": {years},
      "account":
        \{"opening": 8, "births": 0, "deaths": 0, "arrivals": 0, "departures": 0, "closing": 8}
    }
    """
}

fn printing(expected: Str) -> CommandResult {
  CommandResult { stdout: "{json.pretty(expected)}\n" }
}

test "rank's JSON has just these keys, in this order" with scenarios {
  with_program(() => {
    write_ford_and_gate(1, false)
    printed = run_command("rank study --futures 8 --years 4 --seed 7 --json")
    expect printed.stdout.starts_with("\{\n  \"plan\": \{\n    \"futures\": 8,\n")
    expect printed == printing("""
      \{
        "plan": \{"futures": 8, "years": 4, "seed": 7},
        "lost_later": [\{"corridor": "Ford", "year": 3}],
        "ranges": [
          \{"name": "West", "territories": 1, {pairless_for(0)}},
          \{"name": "Main", "territories": 1, {pairless_for(4)}},
          \{"name": "East", "territories": 1, {pairless_for(0)}}
        ],
        "closures": [
          \{
            "corridor": "Gate", "rank": 1, "is_tied": false,
            "extra_pairless_years": \{"mean": 4, "noise": 3}, "clearly_worse_than": ["Ford"],
            "ranges": [
              \{"name": "West", "extra_pairless_years": \{"mean": 0, "noise": 0}, {pairless_for(0)}},
              \{"name": "Main", "extra_pairless_years": \{"mean": 0, "noise": 0}, {pairless_for(4)}},
              \{"name": "East", "extra_pairless_years": \{"mean": 4, "noise": 3}, {pairless_for(4)}}
            ]
          },
          \{
            "corridor": "Ford", "rank": 2, "is_tied": false,
            "extra_pairless_years": \{"mean": 2, "noise": 1.5}, "clearly_worse_than": [],
            "ranges": [
              \{"name": "West", "extra_pairless_years": \{"mean": 2, "noise": 1.5}, {pairless_for(2)}},
              \{"name": "Main", "extra_pairless_years": \{"mean": 0, "noise": 0}, {pairless_for(4)}},
              \{"name": "East", "extra_pairless_years": \{"mean": 0, "noise": 0}, {pairless_for(0)}}
            ]
          }
        ]
      }
      """)
  })
}

test "so has protect's, and a budget may have a sign" with scenarios {
  with_program(() => {
    write_ford_and_gate(3, true)
    printed = run_command("protect study --budget +3 --futures 8 --years 4 --seed 7 --json")
    expect printed == printing("""
      \{
        "settings": \{"futures": 8, "years": 4, "seed": 7},
        "budget": 3,
        "safe": ["Gate"],
        "lost_later": [\{"corridor": "Ford", "year": 3}],
        "plans": [
          \{
            "corridors": ["Ford"], "cost": 3, "rank": 1, "is_tied": false, "is_beaten": false,
            "saved_years": \{"mean": 2, "noise": 1.5},
            "ranges": [
              \{"name": "West", "saved_years": \{"mean": 2, "noise": 1.5}, {pairless_for(0)}},
              \{"name": "Main", "saved_years": \{"mean": 0, "noise": 0}, {pairless_for(4)}},
              \{"name": "East", "saved_years": \{"mean": 0, "noise": 0}, {pairless_for(0)}}
            ]
          },
          \{
            "corridors": [], "cost": 0, "rank": 2, "is_tied": false, "is_beaten": true,
            "saved_years": \{"mean": 0, "noise": 0},
            "ranges": [
              \{"name": "West", "saved_years": \{"mean": 0, "noise": 0}, {pairless_for(2)}},
              \{"name": "Main", "saved_years": \{"mean": 0, "noise": 0}, {pairless_for(4)}},
              \{"name": "East", "saved_years": \{"mean": 0, "noise": 0}, {pairless_for(0)}}
            ]
          }
        ],
        "saved_years_with_all_open": \{"mean": 2, "noise": 1.5},
        "in_every_unbeaten_plan": ["Ford"]
      }
      """)
  })
}
