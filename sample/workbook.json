{
  "recipes": [
    {
      "name": "Green Tea Cream",
      "lines": [
        { "name": "Water", "percent": 66.1 },
        { "name": "Glycerin", "percent": 6 },
        { "name": "Shea Butter", "percent": 5 },
        { "name": "Squalane", "percent": 4 },
        { "name": "Olive Emulsifier", "percent": 4 },
        { "name": "Niacinamide", "percent": 2 },
        { "name": "Tea Complex", "percent": 12 },
        { "name": "Guard PE", "percent": 0.9 }
      ]
    }
  ],
  "blends": [
    {
      "name": "Olive Emulsifier",
      "supplier": "Hanbit Chemical",
      "lines": [
        { "name": "Cetearyl Olivate", "share": "55-65" },
        { "name": "Sorbitan Olivate", "share": "35-45" }
      ]
    },
    {
      "name": "Tea Complex",
      "supplier": "Jeju Botanicals",
      "lines": [
        { "name": "정제수", "share": "60-70" },
        { "name": "1,3-BG", "share": "20-25" },
        { "name": "Tea Concentrate", "share": "10" },
        { "name": "Guard PE", "share": "0.8-1" }
      ]
    },
    {
      "name": "Tea Concentrate",
      "supplier": "Boseong Extracts",
      "lines": [
        { "name": "Aqua", "share": "45-50" },
        { "name": "Glycerol", "share": "45-50" },
        { "name": "Camellia Sinensis Leaf Extract", "share": "4-6" },
        { "name": "2-Phenoxyethanol", "share": "0-0.8" }
      ]
    },
    {
      "name": "Guard PE",
      "supplier": "Hanbit Chemical",
      "lines": [
        { "name": "Phenoxyethanol", "share": "88-99" },
        { "name": "Ethylhexylglycerin", "share": "1-12" }
      ]
    }
  ],
  "ingredients": [
    {
      "name": "Water",
      "other_names": [
        "Aqua",
        "정제수"
      ]
    },
    {
      "name": "Glycerin",
      "other_names": [
        "Glycerol"
      ]
    },
    {
      "name": "Butyrospermum Parkii Butter",
      "other_names": [
        "Shea Butter"
      ]
    },
    {
      "name": "Squalane",
      "other_names": []
    },
    {
      "name": "Cetearyl Olivate",
      "other_names": []
    },
    {
      "name": "Sorbitan Olivate",
      "other_names": []
    },
    {
      "name": "Niacinamide",
      "other_names": []
    },
    {
      "name": "Butylene Glycol",
      "other_names": [
        "1,3-BG"
      ]
    },
    {
      "name": "Camellia Sinensis Leaf Extract",
      "other_names": []
    },
    {
      "name": "Phenoxyethanol",
      "other_names": [
        "2-Phenoxyethanol"
      ]
    },
    {
      "name": "Ethylhexylglycerin",
      "other_names": []
    }
  ],
  "markets": [
    {
      "name": "EU (example)",
      "rules": [
        { "name": "Water", "limit": "free", "label_name": "Aqua" },
        { "name": "Glycerin", "limit": "free" },
        { "name": "Shea Butter", "limit": "free" },
        { "name": "Squalane", "limit": "free" },
        { "name": "Cetearyl Olivate", "limit": "free" },
        { "name": "Sorbitan Olivate", "limit": "free" },
        { "name": "Niacinamide", "limit": "free" },
        { "name": "Butylene Glycol", "limit": "free" },
        { "name": "Phenoxyethanol", "limit": "1" },
        { "name": "Ethylhexylglycerin", "limit": "free" }
      ]
    },
    {
      "name": "Korea (example)",
      "rules": [
        { "name": "Water", "limit": "free", "label_name": "정제수" },
        { "name": "Glycerin", "limit": "free", "label_name": "글리세린" },
        { "name": "Shea Butter", "limit": "free", "label_name": "시어버터" },
        { "name": "Squalane", "limit": "free", "label_name": "스쿠알란" },
        { "name": "Cetearyl Olivate", "limit": "free", "label_name": "세테아릴올리베이트" },
        { "name": "Sorbitan Olivate", "limit": "free", "label_name": "솔비탄올리베이트" },
        { "name": "Niacinamide", "limit": "5", "label_name": "나이아신아마이드" },
        { "name": "Butylene Glycol", "limit": "free", "label_name": "부틸렌글라이콜" },
        { "name": "Camellia Sinensis Leaf Extract", "limit": "free", "label_name": "녹차추출물" },
        { "name": "Phenoxyethanol", "limit": "1", "label_name": "페녹시에탄올" },
        { "name": "Ethylhexylglycerin", "limit": "free", "label_name": "에틸헥실글리세린" }
      ]
    },
    {
      "name": "US (example)",
      "rules": [
        { "name": "Water", "limit": "free" },
        { "name": "Glycerin", "limit": "free" },
        { "name": "Shea Butter", "limit": "free", "label_name": "Butyrospermum Parkii (Shea) Butter" }
      ]
    }
  ]
}
