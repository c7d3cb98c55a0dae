{
  "cutting_extensions": ["nc", "tap"],
  "machines": [
    {
      "name": "mill",
      "columns": 12,
      "upper_case": true,
      "extensions": ["nc"],
      "max_name_length": 32
    },
    {
      "name": "router",
      "columns": 18,
      "cut_mark": "~",
      "extension_style": "kept",
      "hide": [".*"],
      "max_rows": 4,
      "order": "natural"
    }
  ]
}
