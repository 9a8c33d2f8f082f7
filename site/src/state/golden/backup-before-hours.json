{"entries":[{"id":"degree","title":"BSc Geography","place":"Northfield University","kind":"study","load":100,"span":{"first":788,"last":821},"stretches":[{"skill":"Mapping","span":{"first":800,"last":821}},{"skill":"Python","span":{"first":816,"last":821}}]},{"id":"bookshop","title":"Bookseller","place":"Marlowe Books","kind":"job","load":40,"span":{"first":797,"last":829},"stretches":[{"skill":"Excel","span":{"first":812,"last":829}}]},{"id":"council","title":"Research assistant","place":"City Transport Office","kind":"job","load":60,"span":{"first":825,"last":842},"stretches":[{"skill":"Excel","span":{"first":825,"last":842}},{"skill":"Mapping","span":{"first":825,"last":836}},{"skill":"SQL","span":{"first":831,"last":842}}]},{"id":"courier","title":"Cycle courier","place":"Swift Parcels","kind":"job","load":80,"span":{"first":846,"last":852},"stretches":[]},{"id":"survey","title":"Survey analyst","place":"Harbor Trust","kind":"contract","load":100,"span":{"first":853,"last":862},"stretches":[{"skill":"SQL","span":{"first":853,"last":862}},{"skill":"Python","span":{"first":857,"last":862}}]},{"id":"dashboards","title":"Dashboard developer","place":"Fenwick Health","kind":"contract","load":60,"span":{"first":867,"last":883},"stretches":[{"skill":"SQL","span":{"first":867,"last":883}},{"skill":"Tableau","span":{"first":867,"last":883}}]},{"id":"analyst","title":"Data analyst","place":"Brightwater Energy","kind":"job","load":80,"span":{"first":878,"last":1800},"stretches":[{"skill":"SQL","span":{"first":878,"last":1800}},{"skill":"Python","span":{"first":888,"last":1800}},{"skill":"Tableau","span":{"first":878,"last":894}}]},{"id":"bike-map","title":"Open cycling map","place":"","kind":"side_project","load":20,"span":{"first":896,"last":913},"stretches":[{"skill":"Python","span":{"first":896,"last":913}},{"skill":"Mapping","span":{"first":896,"last":913}}]}],"drafts":[{"id":"first","name":"General","hidden":[],"groups":[],"date_style":"months"},{"id":"analyst-roles","name":"Analyst roles","hidden":["bookshop","courier"],"groups":[{"id":"freelance","title":"Freelance analyst","members":["survey","dashboards"],"lists_dates":false}],"date_style":"months"}],"postings":[{"id":"tidewater","title":"Senior analyst, Tidewater","requirements":[{"skills":["SQL"],"months":60},{"skills":["Python","R"],"months":48},{"skills":["Tableau"],"months":24},{"skills":["Excel"],"months":12}],"basis":"full_time","counts_unpaid":false}]}