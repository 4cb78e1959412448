{"exercise":{"room":{"outline":{"corners":[{"x":96,"y":72},{"x":384,"y":72},{"x":384,"y":276},{"x":216,"y":276},{"x":216,"y":228},{"x":96,"y":228}]},"fixtures":[{"kind":"counter","wall":0,"offset":0,"width":132},{"kind":"sink","wall":0,"offset":48,"width":30},{"kind":"window","wall":0,"offset":45,"width":36},{"kind":"window","wall":0,"offset":186,"width":60},{"kind":"fireplace","wall":1,"offset":66,"width":60},{"kind":"door","wall":2,"offset":114,"width":36},{"kind":"archway","wall":4,"offset":36,"width":42},{"kind":"fridge","wall":5,"offset":24,"width":36},{"kind":"counter","wall":5,"offset":60,"width":96},{"kind":"range","wall":5,"offset":69,"width":30}]},"rules":{"wall":{"reach":72,"minimum":24},"counter":{"reach":24,"minimum":12}}},"outlets":[{"number":1,"place":510},{"number":2,"place":979}]}
