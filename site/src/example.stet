// The two copies of a guidebook that the page opens with. They differ in every way that it knows.

pub const laptop = """
  README.md                         2210  2026-12-29 09:12
  admin/contract.pdf              182044  2026-09-02 11:30
  budget.xlsx                      18220  2026-11-03 16:45
  chapters/01-arrival.md           14380  2026-10-12 10:05
  chapters/02-harbor.md            21950  2027-01-04 21:18
  chapters/03-lighthouse.md         9804  2026-11-20 14:40
  chapters/04-ferries.md            6120  2027-01-06 08:55
  cover/back.jpg                 2480113  2026-10-30 13:02
  cover/front.jpg                3104870  2026-10-30 13:26
  media/photos/boats.jpg         4210556  2026-08-14 07:41
  media/photos/market.jpg        3877020  2026-08-15 10:17
  media/photos/pier.jpg          2950431  2026-12-18 19:03
  notes/todo.txt                     412  2026-11-01 08:00
  """

pub const shared_drive = """
  Readme.md                         1630  2026-12-02 15:20
  budget.xlsx                      19476  2026-12-15 10:32
  chapters/01-arrival.md           14380  2026-10-12 10:05
  chapters/02-harbor.md            17433  2026-11-08 17:51
  chapters/03-untitled.md           9804  2026-11-20 14:40
  contract.pdf                    182044  2026-09-02 11:30
  cover/back.jpg                 3104870  2026-10-30 13:26
  cover/front.jpg                2480113  2026-10-30 13:02
  notes/interview.txt               7345  2026-12-10 12:14
  notes/todo.txt                     412  2026-11-01 08:00
  old-drafts/outline.md             3018  2026-07-21 09:33
  old-drafts/pitch.md               1877  2026-07-02 18:09
  photos/boats.jpg               4210556  2026-08-14 07:41
  photos/market.jpg              3877020  2026-08-15 10:17
  photos/pier.jpg                5102388  2026-08-14 18:22
  """
