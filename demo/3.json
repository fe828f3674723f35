{
  "pages": [
    {"name": "/", "entries": ["src/pages/home.js"]},
    {"name": "/account", "entries": ["src/pages/account.js"]},
    {"name": "/checkout", "entries": ["src/pages/checkout.js"], "budget": 220000},
    {"name": "/search", "entries": ["src/pages/search.js"]}
  ],
  "modules": [
    {"name": "src/pages/home.js", "bytes": 4200, "imports": ["src/layout.js", "src/carousel.js"]},
    {"name": "src/pages/account.js", "bytes": 6100, "imports": ["src/layout.js", "src/orders.js"]},
    {"name": "src/pages/checkout.js", "bytes": 9800, "imports": ["src/layout.js", "src/cart.js"]},
    {"name": "src/pages/search.js", "bytes": 5300, "imports": ["src/layout.js", "src/filters.js", "node_modules/lodash/lodash.js"]},
    {"name": "src/layout.js", "bytes": 3900, "imports": ["node_modules/react/index.js", "node_modules/react-dom/index.js"]},
    {"name": "src/carousel.js", "bytes": 7400, "imports": ["node_modules/react/index.js"]},
    {"name": "src/orders.js", "bytes": 5200, "imports": ["node_modules/react/index.js", "src/spending.js"]},
    {"name": "src/cart.js", "bytes": 8800, "imports": ["src/delivery.js", "node_modules/react/index.js"]},
    {"name": "src/delivery.js", "bytes": 2160, "imports": ["node_modules/moment/moment.js"]},
    {"name": "src/filters.js", "bytes": 4600, "imports": ["node_modules/lodash/lodash.js"]},
    {"name": "node_modules/react/index.js", "bytes": 6900, "imports": []},
    {"name": "node_modules/react-dom/index.js", "bytes": 130200, "imports": ["node_modules/react/index.js", "node_modules/scheduler/index.js"]},
    {"name": "node_modules/scheduler/index.js", "bytes": 4100, "imports": []},
    {"name": "node_modules/moment/moment.js", "bytes": 58900, "imports": ["node_modules/moment/locale/de.js", "node_modules/moment/locale/fr.js", "node_modules/moment/locale/ru.js"]},
    {"name": "node_modules/moment/locale/de.js", "bytes": 3100, "imports": ["node_modules/moment/moment.js"]},
    {"name": "node_modules/moment/locale/fr.js", "bytes": 3400, "imports": ["node_modules/moment/moment.js"]},
    {"name": "node_modules/moment/locale/ru.js", "bytes": 8200, "imports": ["node_modules/moment/moment.js"]},
    {"name": "node_modules/lodash/lodash.js", "bytes": 71500, "imports": []},
    {"name": "src/spending.js", "bytes": 1800, "imports": ["node_modules/chart.js/index.js"]},
    {"name": "node_modules/chart.js/index.js", "bytes": 64300, "imports": []}
  ]
}
