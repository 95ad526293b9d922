{
  "models": [
    {"name": "Dell 3100", "slots": [
      {"kind": "bottom cover", "minutes": 3},
      {"kind": "battery", "minutes": 1, "under": ["bottom cover"]},
      {"kind": "keyboard", "minutes": 4, "under": ["battery"]},
      {"kind": "board", "minutes": 8, "under": ["battery"]},
      {"kind": "bezel", "minutes": 2},
      {"kind": "screen", "minutes": 4, "under": ["bezel"], "also_fits": ["HP 11 G8", "Lenovo 100e"]}
    ]},
    {"name": "HP 11 G8", "slots": [
      {"kind": "keyboard", "minutes": 5},
      {"kind": "battery", "minutes": 2, "under": ["keyboard"]},
      {"kind": "board", "minutes": 7, "under": ["battery"]},
      {"kind": "bezel", "minutes": 3},
      {"kind": "screen", "minutes": 3, "under": ["bezel"], "also_fits": ["Dell 3100"]}
    ]},
    {"name": "Lenovo 100e", "slots": [
      {"kind": "bottom cover", "minutes": 2},
      {"kind": "battery", "minutes": 2, "under": ["bottom cover"]},
      {"kind": "board", "minutes": 6, "under": ["battery"]},
      {"kind": "keyboard", "minutes": 5, "under": ["board"]},
      {"kind": "bezel", "minutes": 2},
      {"kind": "screen", "minutes": 3, "under": ["bezel"]}
    ]}
  ],
  "machines": [
    {"tag": "CB-101", "model": "Dell 3100", "parts": [
      {"kind": "bottom cover", "model": "Dell 3100", "condition": "good"},
      {"kind": "battery", "model": "Dell 3100", "condition": "good"},
      {"kind": "keyboard", "model": "Dell 3100", "condition": "good"},
      {"kind": "board", "model": "Dell 3100", "condition": "good"},
      {"kind": "bezel", "model": "Dell 3100", "condition": "good"},
      {"kind": "screen", "model": "Dell 3100", "condition": "good"}
    ]},
    {"tag": "CB-102", "model": "Dell 3100", "parts": [
      {"kind": "bottom cover", "model": "Dell 3100", "condition": "good"},
      {"kind": "battery", "model": "Dell 3100", "condition": "good"},
      {"kind": "keyboard", "model": "Dell 3100", "condition": "good"},
      {"kind": "board", "model": "Dell 3100", "condition": "good"},
      {"kind": "bezel", "model": "Dell 3100", "condition": "good"},
      {"kind": "screen", "model": "Dell 3100", "condition": "bad"}
    ]},
    {"tag": "CB-103", "model": "Dell 3100", "parts": [
      {"kind": "bottom cover", "model": "Dell 3100", "condition": "good"},
      {"kind": "battery", "model": "Dell 3100", "condition": "good"},
      {"kind": "keyboard", "model": "Dell 3100", "condition": "bad"},
      {"kind": "board", "model": "Dell 3100", "condition": "good"},
      {"kind": "bezel", "model": "Dell 3100", "condition": "good"},
      {"kind": "screen", "model": "Dell 3100", "condition": "good"}
    ]},
    {"tag": "CB-104", "model": "Dell 3100", "parts": [
      {"kind": "bottom cover", "model": "Dell 3100", "condition": "good"},
      {"kind": "battery", "model": "Dell 3100", "condition": "good"},
      {"kind": "keyboard", "model": "Dell 3100", "condition": "good"},
      {"kind": "board", "model": "Dell 3100", "condition": "bad"},
      {"kind": "bezel", "model": "Dell 3100", "condition": "bad"},
      {"kind": "screen", "model": "Dell 3100", "condition": "good"}
    ]},
    {"tag": "CB-105", "model": "Dell 3100", "parts": [
      {"kind": "bottom cover", "model": "Dell 3100", "condition": "good"},
      {"kind": "battery", "model": "Dell 3100", "condition": "bad"},
      {"kind": "keyboard", "model": "Dell 3100", "condition": "bad"},
      {"kind": "board", "model": "Dell 3100", "condition": "good"},
      {"kind": "bezel", "model": "Dell 3100", "condition": "good"},
      {"kind": "screen", "model": "Dell 3100", "condition": "good"}
    ]},
    {"tag": "CB-106", "model": "Dell 3100", "parts": [
      {"kind": "bottom cover", "model": "Dell 3100", "condition": "good"},
      {"kind": "battery", "model": "Dell 3100", "condition": "good"},
      {"kind": "keyboard", "model": "Dell 3100", "condition": "good"},
      {"kind": "board", "model": "Dell 3100", "condition": "bad"},
      {"kind": "bezel", "model": "Dell 3100", "condition": "good"},
      {"kind": "screen", "model": "Dell 3100", "condition": "bad"}
    ]},
    {"tag": "HP-201", "model": "HP 11 G8", "parts": [
      {"kind": "keyboard", "model": "HP 11 G8", "condition": "good"},
      {"kind": "battery", "model": "HP 11 G8", "condition": "good"},
      {"kind": "board", "model": "HP 11 G8", "condition": "good"},
      {"kind": "bezel", "model": "HP 11 G8", "condition": "good"},
      {"kind": "screen", "model": "HP 11 G8", "condition": "bad"}
    ]},
    {"tag": "HP-202", "model": "HP 11 G8", "parts": [
      {"kind": "keyboard", "model": "HP 11 G8", "condition": "good"},
      {"kind": "board", "model": "HP 11 G8", "condition": "bad"},
      {"kind": "bezel", "model": "HP 11 G8", "condition": "good"},
      {"kind": "screen", "model": "HP 11 G8", "condition": "good"}
    ]},
    {"tag": "HP-203", "model": "HP 11 G8", "parts": [
      {"kind": "keyboard", "model": "HP 11 G8", "condition": "bad"},
      {"kind": "battery", "model": "HP 11 G8", "condition": "good"},
      {"kind": "board", "model": "HP 11 G8", "condition": "good"},
      {"kind": "bezel", "model": "HP 11 G8", "condition": "good"},
      {"kind": "screen", "model": "HP 11 G8", "condition": "good"}
    ]},
    {"tag": "LN-301", "model": "Lenovo 100e", "parts": [
      {"kind": "bottom cover", "model": "Lenovo 100e", "condition": "good"},
      {"kind": "battery", "model": "Lenovo 100e", "condition": "good"},
      {"kind": "board", "model": "Lenovo 100e", "condition": "good"},
      {"kind": "keyboard", "model": "Lenovo 100e", "condition": "good"},
      {"kind": "bezel", "model": "Lenovo 100e", "condition": "good"},
      {"kind": "screen", "model": "Lenovo 100e", "condition": "bad"}
    ]},
    {"tag": "LN-302", "model": "Lenovo 100e", "parts": [
      {"kind": "bottom cover", "model": "Lenovo 100e", "condition": "good"},
      {"kind": "battery", "model": "Lenovo 100e", "condition": "good"},
      {"kind": "board", "model": "Lenovo 100e", "condition": "bad"},
      {"kind": "keyboard", "model": "Lenovo 100e", "condition": "good"},
      {"kind": "bezel", "model": "Lenovo 100e", "condition": "good"},
      {"kind": "screen", "model": "Lenovo 100e", "condition": "bad"}
    ]},
    {"tag": "LN-303", "model": "Lenovo 100e", "parts": [
      {"kind": "bottom cover", "model": "Lenovo 100e", "condition": "good"},
      {"kind": "battery", "model": "Lenovo 100e", "condition": "bad"},
      {"kind": "board", "model": "Lenovo 100e", "condition": "good"},
      {"kind": "keyboard", "model": "Lenovo 100e", "condition": "good"},
      {"kind": "bezel", "model": "Lenovo 100e", "condition": "good"},
      {"kind": "screen", "model": "Lenovo 100e", "condition": "good"}
    ]}
  ],
  "bins": [
    {"name": "Spares", "parts": [
      {"kind": "screen", "model": "HP 11 G8", "condition": "good"}
    ]}
  ]
}
