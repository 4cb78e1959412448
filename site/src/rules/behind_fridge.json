{"exercise":{"room":{"outline":{"corners":[{"x":96,"y":96},{"x":288,"y":96},{"x":288,"y":240},{"x":96,"y":240}]},"fixtures":[{"kind":"fridge","wall":0,"offset":156,"width":36},{"kind":"door","wall":1,"offset":56,"width":32}]},"rules":{"wall":{"reach":72,"minimum":24},"counter":{"reach":24,"minimum":12}}},"outlets":[{"number":1,"place":220},{"number":2,"place":60}]}