# Four friends make a horror game, Hollow, and later its expansion, Cellar. Amounts are in dollars.
2026-01-05 product Hollow
2026-01-05 multiplier work 2
2026-01-05 multiplier cash 4
2026-01-05 multiplier equipment 1.5
2026-01-05 join Ann 40
2026-01-05 join Bo 30
2026-01-05 join Cy 30

2026-01-10 cash Bo Hollow 1000        # for the team's account
2026-01-12 equipment Cy Hollow 800    # microphones
2026-01-31 work Ann Hollow 100
2026-01-31 work Bo Hollow 50
2026-01-31 work Cy Hollow 60

2026-02-02 join Dee 25
2026-02-28 work Ann Hollow 80
2026-02-28 work Bo Hollow 62.5
2026-02-28 work Dee Hollow 120
2026-02-28 wages Dee Hollow 1000      # a third of what that work was worth

2026-03-15 leave Cy keeping work=50% cash=100% equipment=100%
2026-03-20 expense Ann Hollow 600     # the trailer
2026-03-31 work Ann Hollow 40
2026-04-30 sale 10000 Hollow

2026-05-04 buyout Dee 1500 by Bo
2026-05-04 product Cellar
2026-05-31 work Ann Cellar 15
2026-05-31 work Bo Cellar 60
2026-05-31 expense Bo Cellar 200
2026-06-30 sale 4000 Hollow=15 Cellar=5    # a bundle, with each product's list price
