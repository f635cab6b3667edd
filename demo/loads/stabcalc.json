{
  "prompts": {
    "welcome": "PRESS RETURN TO BEGIN",
    "main": "4 COMPUTE 5 CLEAR 9 EXIT\nCHOICE?",
    "name": "CONDITION NAME?",
    "weight": "WEIGHT (T)?",
    "height": "ENTER VCG ABOVE KEEL (M)",
    "tanks": "1 FUEL 2 FRESH WATER 3 BALLAST 0 BACK\nCHOICE?",
    "level": "LEVEL OF TANK {} (%)?",
    "confirm": "CLEAR ALL (Y/N)?",
    "more": "-- MORE --"
  },
  "home": "main",
  "menus": { "tanks": "0<enter>" },
  "standing_answers": { "more": "<enter>" },
  "escape_keys": ["Q<enter>", "<esc><enter>"],
  "complaints": ["*** {:text}"],
  "start": [{ "at": "welcome", "type": "<enter>" }],
  "clear": [
    { "at": "main", "type": "5<enter>" },
    { "at": "confirm", "type": "Y<enter>", "shows": ["ON BOARD: 0 WEIGHTS, 0 TANKS"] }
  ],
  "case": [
    { "at": "main", "type": "1<enter>" },
    { "at": "name", "type": "{case:text}<enter>" },

    {
      "each": "tank",
      "steps": [
        { "at": "main", "type": "3<enter>" },
        { "at": "tanks", "type": "{tank_no}<enter>" },
        { "at": "level", "type": "{pct}<enter>" },
        { "at": "tanks", "type": "0<enter>" },
        { "at": "main", "type": "4<enter>", "shows": ["DISPLACEMENT {running_t} T"] }
      ]
    },

    {
      "each": "weight",
      "steps": [
        { "at": "main", "type": "2<enter>" },
        { "at": "weight", "type": "{t}<enter>" },
        { "at": "height", "type": "{vcg}<enter>" },
        {
          "at": "main",
          "type": "4<enter>",
          "shows": ["DISPLACEMENT {running_t} T", "GM {running_gm_m} M"]
        }
      ]
    },

    {
      "at": "main",
      "type": "4<enter>",
      "shows": [
        "DISPLACEMENT {displacement_t} T",
        "DRAFT {draft_m} M KG {kg_m} M",
        "GM {gm_m} M",
        "CRITERIA: {criteria:text}"
      ]
    }
  ],
  "ignore_columns": ["notes"]
}
