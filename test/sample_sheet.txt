Ingredient labels for Green Tea Cream

== EU (example) ==
DO NOT USE: 1 over the limit, 1 unchecked

Aqua, Glycerin, Butyrospermum Parkii Butter, Squalane, Butylene Glycol, Cetearyl Olivate, Niacinamide, Sorbitan Olivate, Phenoxyethanol, Ethylhexylglycerin, Camellia Sinensis Leaf Extract

 #  Ingredient                      Total %         Check
 1  Aqua                            73.84-75.1      ok, free
 2  Glycerin                        6.54-6.6        ok, free
 3  Butyrospermum Parkii Butter     5               ok, free
 4  Squalane                        4               ok, free
 5  Butylene Glycol                 2.4-3           ok, free
 6  Cetearyl Olivate                2.2-2.6         ok, free
 7  Niacinamide                     2               ok, free
 8  Sorbitan Olivate                1.4-1.8         ok, free
 9  Phenoxyethanol                  0.87648-1.0194  OVER 1%
10  Ethylhexylglycerin              0.00996-0.1224  ok, free
11  Camellia Sinensis Leaf Extract  0.048-0.072     UNCHECKED

Phenoxyethanol reaches 1.0194%, which is 0.0194 over its limit of 1%:
  0.891%   Guard PE (Hanbit Chemical) at 0.9%
  0.891%     Phenoxyethanol at 88-99%
  0.1284%  Tea Complex (Jeju Botanicals) at 12%
  0.1188%    Guard PE (Hanbit Chemical) at 0.8-1%, broken down above
  0.0096%    Tea Concentrate (Boseong Extracts) at 10%
  0.0096%      2-Phenoxyethanol at 0-0.8%

== Korea (example) ==
DO NOT USE: 1 over the limit

정제수, 글리세린, 시어버터, 스쿠알란, 부틸렌글라이콜, 세테아릴올리베이트, 나이아신아마이드, 솔비탄올리베이트, 페녹시에탄올, 에틸헥실글리세린, 녹차추출물

 #  Ingredient          Total %         Check
 1  정제수              73.84-75.1      ok, free
 2  글리세린            6.54-6.6        ok, free
 3  시어버터            5               ok, free
 4  스쿠알란            4               ok, free
 5  부틸렌글라이콜      2.4-3           ok, free
 6  세테아릴올리베이트  2.2-2.6         ok, free
 7  나이아신아마이드    2               ok, max 5%
 8  솔비탄올리베이트    1.4-1.8         ok, free
 9  페녹시에탄올        0.87648-1.0194  OVER 1%
10  에틸헥실글리세린    0.00996-0.1224  ok, free
11  녹차추출물          0.048-0.072     ok, free

페녹시에탄올 reaches 1.0194%, which is 0.0194 over its limit of 1%:
  0.891%   Guard PE (Hanbit Chemical) at 0.9%
  0.891%     Phenoxyethanol at 88-99%
  0.1284%  Tea Complex (Jeju Botanicals) at 12%
  0.1188%    Guard PE (Hanbit Chemical) at 0.8-1%, broken down above
  0.0096%    Tea Concentrate (Boseong Extracts) at 10%
  0.0096%      2-Phenoxyethanol at 0-0.8%

== US (example) ==
NOT FULLY CHECKED: 8 unchecked

Water, Glycerin, Butyrospermum Parkii (Shea) Butter, Squalane, Butylene Glycol, Cetearyl Olivate, Niacinamide, Sorbitan Olivate, Phenoxyethanol, Ethylhexylglycerin, Camellia Sinensis Leaf Extract

 #  Ingredient                          Total %         Check
 1  Water                               73.84-75.1      ok, free
 2  Glycerin                            6.54-6.6        ok, free
 3  Butyrospermum Parkii (Shea) Butter  5               ok, free
 4  Squalane                            4               UNCHECKED
 5  Butylene Glycol                     2.4-3           UNCHECKED
 6  Cetearyl Olivate                    2.2-2.6         UNCHECKED
 7  Niacinamide                         2               UNCHECKED
 8  Sorbitan Olivate                    1.4-1.8         UNCHECKED
 9  Phenoxyethanol                      0.87648-1.0194  UNCHECKED
10  Ethylhexylglycerin                  0.00996-0.1224  UNCHECKED
11  Camellia Sinensis Leaf Extract      0.048-0.072     UNCHECKED
