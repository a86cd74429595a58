{
  "recipes": [
    {
      "name": "Cream",
      "lines": [
        {
          "name": "Water",
          "percent": 98.800000000
        },
        {
          "name": "Methylparaben",
          "percent": 0.400000000
        },
        {
          "name": "Ethylparaben",
          "percent": 0.400000000
        },
        {
          "name": "Propylparaben",
          "percent": 0.400000000
        }
      ]
    }
  ],
  "blends": [],
  "ingredients": [
    {
      "name": "Water",
      "other_names": []
    },
    {
      "name": "Methylparaben",
      "other_names": []
    },
    {
      "name": "Ethylparaben",
      "other_names": []
    },
    {
      "name": "Propylparaben",
      "other_names": []
    }
  ],
  "markets": [
    {
      "name": "EU",
      "rules": [
        {
          "name": "Water",
          "limit": "free"
        },
        {
          "name": "Methylparaben",
          "limit": "0.4"
        },
        {
          "name": "Ethylparaben",
          "limit": "0.4"
        },
        {
          "name": "Propylparaben",
          "limit": "0.4"
        },
        {
          "name": "Parabens",
          "limit": "0.8"
        }
      ]
    }
  ]
}
